Site,Alder Mill Weir
,
Openings in May
Opening,Width (m),Sill level (m),Wall top (m),Over sill (m),Drop (m),Speed (m/s)
Slot 1,0.30,11.542,13.278,0.93,0.16,1.79
Slot 2,0.30,11.705,13.402,0.93,0.17,1.79
Slot 3,0.30,11.869,13.532,0.93,0.16,1.79
Slot 4,0.30,12.033,13.668,0.93,0.17,1.79
Slot 5,0.30,12.196,13.809,0.93,0.16,1.79
Slot 6,0.30,12.360,13.954,0.93,0.16,1.79
Slot 7,0.30,12.524,14.102,0.93,0.17,1.79
Slot 8,0.30,12.687,14.253,0.93,0.16,1.79
Slot 9,0.30,12.851,14.407,0.93,0.16,1.79
Slot 10,0.30,13.015,14.563,0.93,0.17,1.79
Slot 11,0.30,13.178,14.720,0.93,0.16,1.79
,
Pools in May
Pool,Length (m),Width (m),Bed level (m),Water level (m),Depth (m),Churn (W/m³)
Pool 1,2.80,1.90,11.624,12.47,0.85,124
Pool 2,2.80,1.90,11.787,12.64,0.85,125
Pool 3,2.80,1.90,11.951,12.80,0.85,125
Pool 4,2.80,1.90,12.115,12.97,0.85,124
Pool 5,2.80,1.90,12.278,13.13,0.85,125
Pool 6 (bend),2.80,3.80,12.442,13.29,0.85,62
Pool 7,2.80,1.90,12.605,13.46,0.85,125
Pool 8,2.80,1.90,12.769,13.62,0.85,125
Pool 9,2.80,1.90,12.933,13.78,0.85,124
Pool 10,2.80,1.90,13.096,13.95,0.85,125
,
Who can pass
Species,Jan,Feb,Mar,Apr,May,Jun,Jul,Aug,Sep,Oct,Nov,Dec
Atlantic salmon,"passes, not migrating","passes, not migrating","passes, not migrating","passes, not migrating",passes,stopped at Pool 1 (shallow),stopped at Pool 1 (shallow),"stopped at Pool 1 (shallow), not migrating","stopped at Pool 1 (shallow), not migrating",passes,passes,passes
Brown trout,passes,"passes, not migrating","passes, not migrating","passes, not migrating","passes, not migrating","passes, not migrating","passes, not migrating","passes, not migrating",passes,passes,passes,passes
Barbel,"passes, not migrating","passes, not migrating","passes, not migrating","passes, not migrating",passes,passes,stopped at Slot 1 (speed),"stopped at Slot 1 (speed), not migrating","passes, not migrating","passes, not migrating","passes, not migrating","passes, not migrating"
River lamprey,stopped at Slot 8 (speed),stopped at Slot 7 (speed),stopped at Slot 5 (speed),"stopped at Slot 1 (speed), not migrating","stopped at Slot 1 (drop), not migrating","stopped at Slot 1 (drop), not migrating","stopped at Slot 1 (drop), not migrating","stopped at Slot 1 (drop), not migrating","stopped at Slot 1 (drop), not migrating",stopped at Slot 1 (speed),stopped at Slot 5 (speed),stopped at Slot 7 (speed)
Roach,"stopped at Slot 4 (speed), not migrating","stopped at Slot 3 (speed), not migrating","stopped at Slot 1 (speed), not migrating",stopped at Slot 1 (speed),stopped at Slot 1 (drop),stopped at Slot 1 (drop),"stopped at Slot 1 (drop), not migrating","stopped at Slot 1 (drop), not migrating","stopped at Slot 1 (drop), not migrating","stopped at Slot 1 (drop), not migrating","stopped at Slot 1 (speed), not migrating","stopped at Slot 3 (speed), not migrating"
,
River levels and flows
Month,Jan,Feb,Mar,Apr,May,Jun,Jul,Aug,Sep,Oct,Nov,Dec
Upstream (m),14.42,14.38,14.30,14.20,14.11,14.04,14.00,13.98,14.04,14.17,14.31,14.40
Downstream (m),12.86,12.79,12.64,12.46,12.31,12.20,12.13,12.10,12.20,12.42,12.66,12.82
Fall (m),1.56,1.59,1.66,1.74,1.80,1.84,1.87,1.88,1.84,1.75,1.65,1.58
Ladder flow (L/s),458,445,418,383,351,325,310,302,325,372,422,452
,
Species' limits
Species,Keeps to the bed,Highest drop (mm),Fastest jet (m/s),Most churn (W/m³),Most between rests (openings),Narrowest opening (m),Least water over a sill (m),Shallowest pool (m),Shortest pool (m)
Atlantic salmon,No,300,2.50,200,12,0.30,0.40,0.80,2.70
Brown trout,No,250,2.20,180,10,0.20,0.20,0.50,1.80
Barbel,Yes,200,1.90,150,8,0.30,0.30,0.70,2.20
River lamprey,Yes,160,1.70,120,8,0.15,0.15,0.50,1.40
Roach,No,150,1.60,100,7,0.15,0.20,0.60,1.40
