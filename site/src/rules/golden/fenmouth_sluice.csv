Site,Fenmouth Sluice
,
Openings in May
Opening,Width (m),Sill level (m),Wall top (m),Over sill (m),Drop (m),Speed (m/s)
Slot 1,0.45,1.066,3.427,1.28,0.11,1.46
Slot 2,0.45,1.197,3.457,1.26,0.11,1.48
Slot 3,0.45,1.328,3.490,1.25,0.11,1.50
Slot 4,0.45,1.459,3.527,1.23,0.12,1.52
Slot 5,0.45,1.591,3.568,1.22,0.12,1.53
Slot 6,0.45,1.722,3.614,1.21,0.12,1.54
Slot 7,0.45,1.853,3.664,1.20,0.13,1.56
Slot 8,0.45,1.984,3.720,1.20,0.12,1.56
,
Pools in May
Pool,Length (m),Width (m),Bed level (m),Water level (m),Depth (m),Churn (W/m³)
Pool 1,3.20,2.40,1.131,2.35,1.22,69
Pool 2,3.20,2.40,1.263,2.46,1.20,72
Pool 3,3.20,2.40,1.394,2.57,1.18,75
Pool 4 (bend),3.20,4.80,1.525,2.69,1.17,38
Pool 5,3.20,2.40,1.656,2.81,1.16,79
Pool 6,3.20,2.40,1.787,2.93,1.15,81
Pool 7,3.20,2.40,1.919,3.06,1.14,82
,
Who can pass
Species,Jan,Feb,Mar,Apr,May,Jun,Jul,Aug,Sep,Oct,Nov,Dec
European eel,"passes, not migrating","passes, not migrating","passes, not migrating","passes, not migrating",stopped at Slot 4 (speed),stopped at Slot 1 (drop),stopped at Slot 1 (drop),stopped at Slot 1 (drop),stopped at Slot 1 (speed),"passes, not migrating","passes, not migrating","passes, not migrating"
Twaite shad,"passes, not migrating","passes, not migrating","passes, not migrating",passes,passes,passes,"passes, not migrating","passes, not migrating","passes, not migrating","passes, not migrating","passes, not migrating","passes, not migrating"
Roach,"passes, not migrating","passes, not migrating","passes, not migrating",passes,passes,stopped at Slot 2 (speed),"stopped at Slot 1 (speed), not migrating","stopped at Slot 1 (speed), not migrating","passes, not migrating","passes, not migrating","passes, not migrating","passes, not migrating"
Bullhead,"passes, not migrating","passes, not migrating",passes,stopped at Slot 5 (speed),"stopped at Slot 1 (speed), not migrating","stopped at Slot 1 (drop), not migrating","stopped at Slot 1 (drop), not migrating","stopped at Slot 1 (drop), not migrating","stopped at Slot 1 (drop), not migrating","stopped at Slot 5 (speed), not migrating","passes, not migrating","passes, not migrating"
,
River levels and flows
Month,Jan,Feb,Mar,Apr,May,Jun,Jul,Aug,Sep,Oct,Nov,Dec
Upstream (m),3.42,3.38,3.30,3.22,3.18,3.15,3.12,3.10,3.14,3.22,3.32,3.40
Downstream (m),3.10,2.96,2.70,2.42,2.24,2.10,2.02,2.00,2.12,2.44,2.78,3.04
Fall (m),0.32,0.42,0.60,0.80,0.94,1.05,1.10,1.10,1.02,0.78,0.54,0.36
Ladder flow (L/s),474,517,562,581,589,589,580,569,580,577,548,492
,
Species' limits
Species,Keeps to the bed,Highest drop (mm),Fastest jet (m/s),Most churn (W/m³),Most between rests (openings),Narrowest opening (m),Least water over a sill (m),Shallowest pool (m),Shortest pool (m)
European eel,Yes,130,1.50,90,6,0.10,0.10,0.40,1.20
Twaite shad,No,220,2.00,150,10,0.45,0.50,1.00,3.00
Roach,No,150,1.60,100,7,0.15,0.20,0.60,1.40
Bullhead,Yes,120,1.40,80,5,0.10,0.10,0.40,1.00
