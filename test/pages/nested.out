LAYOUT
  200x3 wye(150x1.75 fog150, 100x2.5 up 20 wye(100x1.5 down 40 fog125, tip7/8)), 200x1.75 fog150

EQUIPMENT
  2 x  1.5 in hose (50 ft section)
  7 x  1.75 in hose (50 ft section)
  2 x  2.5 in hose (50 ft section)
  4 x  3 in hose (50 ft section)
  2 x  wye splitter (2 outlets)
  1 x  fog125 nozzle (125 gpm at 100 psi)
  2 x  fog150 nozzle (150 gpm at 100 psi)
  1 x  tip7/8 nozzle (160 gpm at 50 psi)

STEP 1. Add up the nozzles beyond each line
  L1      pump to wye     150 + 285 = 435 gpm
  L1.1    wye to fog150   150 gpm
  L1.2    wye to wye      125 + 160 = 285 gpm
  L1.2.1  wye to fog125   125 gpm
  L1.2.2  wye to tip7/8   160 gpm
  L2      pump to fog150  150 gpm
  Pump    all lines       435 + 150 = 585 gpm

STEP 2. Find the pressure lost in each line
  Friction loss = coefficient x (length / 100 ft) x (flow / 100 gpm)^2
  Friction and height are rounded to the nearest 0.1 psi.

  L1      200 ft of 3 in hose     0.8 x (200/100) x (435/100)^2    30.3 psi
          wye                     435 is over 350 gpm              10.0 psi
          total                                                    40.3 psi
  L1.1    150 ft of 1.75 in hose  15.5 x (150/100) x (150/100)^2   52.3 psi
  L1.2    100 ft of 2.5 in hose   2 x (100/100) x (285/100)^2      16.2 psi
          up 20 ft                0.5 x 20                         10.0 psi
          wye                     285 isn't over 350 gpm            0.0 psi
          total                                                    26.2 psi
  L1.2.1  100 ft of 1.5 in hose   24 x (100/100) x (125/100)^2     37.5 psi
          down 40 ft              0.5 x -40                       -20.0 psi
          total                                                    17.5 psi
  L1.2.2  no hose                                                   0.0 psi
  L2      200 ft of 1.75 in hose  15.5 x (200/100) x (150/100)^2   69.8 psi

STEP 3. Add up each branch, from the pump to its nozzle
  Branch  Nozzle  Nozzle + line losses           Demand    Excess
  L1.1    fog150  100.0 + 40.3 + 52.3         192.6 psi   0.0 psi
  L1.2.1  fog125  100.0 + 40.3 + 26.2 + 17.5  184.0 psi   8.6 psi
  L1.2.2  tip7/8  50.0 + 40.3 + 26.2 + 0.0    116.5 psi  76.1 psi
  L2      fog150  100.0 + 69.8                169.8 psi  22.8 psi

ANSWER
  Pump pressure: 192.6 psi at 585 gpm
  Branch L1.1 (fog150) sets the pressure.
  Throttle L1.2 at the wye by 8.6 psi, down to 143.7 psi.
  Throttle L1.2.2 at the wye by 67.5 psi, down to 50.0 psi.
  Throttle L2 at the pump by 22.8 psi, down to 169.8 psi.
