LAYOUT
  down 2.55 60x65 wye(30x45 up 3.25 fog475, 45x38 fog360)

EQUIPMENT
  3 x  38 mm hose (15 m section)
  2 x  45 mm hose (15 m section)
  4 x  65 mm hose (15 m section)
  1 x  wye splitter (2 outlets)
  1 x  fog360 nozzle (360 L/min at 700 kPa)
  1 x  fog475 nozzle (475 L/min at 700 kPa)

STEP 1. Add up the nozzles beyond each line
  L1    pump to wye    475 + 360 = 835 L/min
  L1.1  wye to fog475  475 L/min
  L1.2  wye to fog360  360 L/min

STEP 2. Find the pressure lost in each line
  Friction loss = coefficient x (length / 100 m) x (flow / 100 L/min)^2
  Friction and height are rounded to the nearest 1 kPa.

  L1    down 2.55 m         10 x -2.55                     -26 kPa
        60 m of 65 mm hose  3.17 x (60/100) x (835/100)^2  133 kPa
        wye                 835 isn't over 1400 L/min        0 kPa
        total                                              107 kPa
  L1.1  30 m of 45 mm hose  24.6 x (30/100) x (475/100)^2  167 kPa
        up 3.25 m           10 x 3.25                       33 kPa
        total                                              200 kPa
  L1.2  45 m of 38 mm hose  38 x (45/100) x (360/100)^2    222 kPa

STEP 3. Add up each branch, from the pump to its nozzle
  Branch  Nozzle  Nozzle + line losses    Demand  Excess
  L1.1    fog475  700 + 107 + 200       1007 kPa  22 kPa
  L1.2    fog360  700 + 107 + 222       1029 kPa   0 kPa

ANSWER
  Pump pressure: 1029 kPa at 835 L/min
  Branch L1.2 (fog360) sets the pressure.
  Throttle L1.1 at the wye by 22 kPa, down to 900 kPa.
