# A pier on a pad of 6 m by 4 m.
outline 0,0 6000,0 6000,4000 0,4000

weight dead 25               # a meter of concrete: 600 kN in all
force dead 3000 3000,2000    # the column and the deck
moment wind 1200,0           # presses down the side at x = 6000

combination service 1*dead
combination storm 1*dead 1.5*wind
combination reversed 0.9*dead -1.5*wind

bearing 200
bearing storm 250

washout scour 5500,0 6000,0 6000,4000 5500,4000
