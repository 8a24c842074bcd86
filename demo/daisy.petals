400 14 white
260 14 cream
90 20 yellow
