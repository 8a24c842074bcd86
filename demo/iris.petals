400 6 deep violet
280 3 lilac
80 3 yellow
