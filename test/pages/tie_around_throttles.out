LAYOUT
  200x4 thief(150x1.75 fog150, 100x2.5 wye(100x1.75 tip7/8, 50x1.75 tip7/8), 150x1.75 fog150)

EQUIPMENT
  9 x  1.75 in hose (50 ft section)
  2 x  2.5 in hose (50 ft section)
  2 x  4 in hose (100 ft section)
  1 x  wye splitter (2 outlets)
  1 x  thief splitter (3 outlets)
  2 x  fog150 nozzle (150 gpm at 100 psi)
  2 x  tip7/8 nozzle (160 gpm at 50 psi)

STEP 1. Add up the nozzles beyond each line
  L1      pump to thief    150 + 320 + 150 = 620 gpm
  L1.1    thief to fog150  150 gpm
  L1.2    thief to wye     160 + 160 = 320 gpm
  L1.2.1  wye to tip7/8    160 gpm
  L1.2.2  wye to tip7/8    160 gpm
  L1.3    thief to fog150  150 gpm

STEP 2. Find the pressure lost in each line
  Friction loss = coefficient x (length / 100 ft) x (flow / 100 gpm)^2
  Friction and height are rounded to the nearest 0.1 psi.

  L1      200 ft of 4 in hose     0.2 x (200/100) x (620/100)^2   15.4 psi
          thief                   620 is over 350 gpm             10.0 psi
          total                                                   25.4 psi
  L1.1    150 ft of 1.75 in hose  15.5 x (150/100) x (150/100)^2  52.3 psi
  L1.2    100 ft of 2.5 in hose   2 x (100/100) x (320/100)^2     20.5 psi
          wye                     320 isn't over 350 gpm           0.0 psi
          total                                                   20.5 psi
  L1.2.1  100 ft of 1.75 in hose  15.5 x (100/100) x (160/100)^2  39.7 psi
  L1.2.2  50 ft of 1.75 in hose   15.5 x (50/100) x (160/100)^2   19.8 psi
  L1.3    150 ft of 1.75 in hose  15.5 x (150/100) x (150/100)^2  52.3 psi

STEP 3. Add up each branch, from the pump to its nozzle
  Branch  Nozzle  Nozzle + line losses          Demand    Excess
  L1.1    fog150  100.0 + 25.4 + 52.3        177.7 psi   0.0 psi
  L1.2.1  tip7/8  50.0 + 25.4 + 20.5 + 39.7  135.6 psi  42.1 psi
  L1.2.2  tip7/8  50.0 + 25.4 + 20.5 + 19.8  115.7 psi  62.0 psi
  L1.3    fog150  100.0 + 25.4 + 52.3        177.7 psi   0.0 psi

ANSWER
  Pump pressure: 177.7 psi at 620 gpm
  Branch L1.1 (fog150) sets the pressure.
  Branch L1.3 (fog150) sets the pressure.
  Throttle L1.2 at the thief by 42.1 psi, down to 110.2 psi.
  Throttle L1.2.2 at the wye by 19.9 psi, down to 69.8 psi.
