# Deniable Trail Survey
Estimates which park trails and guide pages are used, from answers that phones have randomized.
