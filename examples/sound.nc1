ST
** A beam with a cope at one end, bolt holes, a slot and a round opening.
  1042
  D7
  1
  B12
  S355
  2
  HEB400
  I
   2000.00
    400.00
    300.00
     24.00
     13.50
     27.00
   155.000
     1.930
     0.000
     0.000
     0.000
     0.000
  ROOF BEAM



BO
  v     50.00o   150.00    22.00
  v     50.00o   230.00    22.00
  v   1900.00o   200.00    22.00     0.00l    30.00     0.00     0.00
  u    100.00s    75.00    26.00
  u    100.00s   225.00    26.00
AK
  v      0.00o     0.00     0.00
      2000.00      0.00     0.00
      2000.00    400.00     0.00
       200.00    400.00     0.00
       200.00    320.00   -20.00
       180.00    300.00     0.00
         0.00    300.00     0.00
         0.00      0.00     0.00
AK
  o    200.00s     0.00     0.00
      2000.00      0.00     0.00
      2000.00    300.00     0.00
       200.00    300.00     0.00
       200.00      0.00     0.00
IK
  v    900.00o   150.00    50.00
       900.00    250.00    50.00
       900.00    150.00     0.00
SI
  v    400.00o   200.00     0.00   10 B12
EN
