LAYOUT
  200x3 thief(2 of 150x1.75 fog150, 200x2.5 fog250)

EQUIPMENT
  6 x  1.75 in hose (50 ft section)
  4 x  2.5 in hose (50 ft section)
  4 x  3 in hose (50 ft section)
  1 x  thief splitter (3 outlets)
  2 x  fog150 nozzle (150 gpm at 100 psi)
  1 x  fog250 nozzle (250 gpm at 100 psi)

STEP 1. Add up the nozzles beyond each line
  L1    pump to thief    150 + 150 + 250 = 550 gpm
  L1.1  thief to fog150  150 gpm
  L1.2  thief to fog150  150 gpm
  L1.3  thief to fog250  250 gpm

STEP 2. Find the pressure lost in each line
  Friction loss = coefficient x (length / 100 ft) x (flow / 100 gpm)^2
  Friction and height are rounded to the nearest 0.1 psi.

  L1    200 ft of 3 in hose     0.8 x (200/100) x (550/100)^2   48.4 psi
        thief                   550 is over 350 gpm             10.0 psi
        total                                                   58.4 psi
  L1.1  150 ft of 1.75 in hose  15.5 x (150/100) x (150/100)^2  52.3 psi
  L1.2  150 ft of 1.75 in hose  15.5 x (150/100) x (150/100)^2  52.3 psi
  L1.3  200 ft of 2.5 in hose   2 x (200/100) x (250/100)^2     25.0 psi

STEP 3. Add up each branch, from the pump to its nozzle
  Branch  Nozzle  Nozzle + line losses     Demand    Excess
  L1.1    fog150  100.0 + 58.4 + 52.3   210.7 psi   0.0 psi
  L1.2    fog150  100.0 + 58.4 + 52.3   210.7 psi   0.0 psi
  L1.3    fog250  100.0 + 58.4 + 25.0   183.4 psi  27.3 psi

ANSWER
  Pump pressure: 210.7 psi at 550 gpm
  Branch L1.1 (fog150) sets the pressure.
  Branch L1.2 (fog150) sets the pressure.
  Throttle L1.3 at the thief by 27.3 psi, down to 125.0 psi.
