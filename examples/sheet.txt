# The chase: what's been filmed, and the work that's finished
filmed sh010 1001-1100
filmed sh020 2001-2024
done rain 93-158
done sh010 1001-1018,1031-1076
done sh015 493-536
done sh020 2001-2020
