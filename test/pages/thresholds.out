LAYOUT
  100x3 siamese meter wye(eductor meter 100x1.75 fog150, gated(meter fog200))

EQUIPMENT
  2 x  1.75 in hose (50 ft section)
  2 x  3 in hose (50 ft section)
  1 x  wye splitter (2 outlets)
  1 x  gated splitter (2 outlets)
  1 x  siamese appliance (2 inlets)
  1 x  eductor appliance (1 inlet)
  3 x  meter appliance (1 inlet)
  1 x  fog150 nozzle (150 gpm at 100 psi)
  1 x  fog200 nozzle (200 gpm at 75 psi)

STEP 1. Add up the nozzles beyond each line
  L1      pump to wye      150 + 200 = 350 gpm
  L1.1    wye to fog150    150 gpm
  L1.2    wye to gated     200 gpm
  L1.2.1  gated to fog200  200 gpm

STEP 2. Find the pressure lost in each line
  Friction loss = coefficient x (length / 100 ft) x (flow / 100 gpm)^2
  Friction and height are rounded to the nearest 0.1 psi.

  L1      100 ft of 3 in hose     0.8 x (100/100) x (350/100)^2    9.8 psi
          siamese                 350 isn't over 350 gpm           0.0 psi
          meter                   350 is over 150 gpm              3.0 psi
          wye                     350 isn't over 350 gpm           0.0 psi
          total                                                   12.8 psi
  L1.1    eductor                 from the tables                  7.0 psi
          meter                   150 isn't over 150 gpm           0.0 psi
          100 ft of 1.75 in hose  15.5 x (100/100) x (150/100)^2  34.9 psi
          total                                                   41.9 psi
  L1.2    gated                   from the tables                 2.25 psi
  L1.2.1  meter                   200 is over 150 gpm              3.0 psi

STEP 3. Add up each branch, from the pump to its nozzle
  Branch  Nozzle  Nozzle + line losses         Demand     Excess
  L1.1    fog150  100.0 + 12.8 + 41.9       154.7 psi    0.0 psi
  L1.2.1  fog200  75.0 + 12.8 + 2.25 + 3.0  93.05 psi  61.65 psi

ANSWER
  Pump pressure: 154.7 psi at 350 gpm
  Branch L1.1 (fog150) sets the pressure.
  Throttle L1.2 at the wye by 61.65 psi, down to 80.25 psi.
