Site,Corrie Burn Dam
,
Openings in May
Opening,Width (m),Sill level (m),Wall top (m),Over sill (m),Drop (m),Speed (m/s)
Notch 1,0.50,206.873,207.958,0.47,0.31,2.45
Notch 2,0.50,207.100,208.169,0.50,0.25,2.22
Notch 3,0.50,207.326,208.387,0.51,0.23,2.15
Notch 4,0.50,207.552,208.610,0.51,0.23,2.12
Notch 5,0.50,207.779,208.834,0.51,0.23,2.12
Notch 6,0.50,208.005,209.059,0.51,0.23,2.11
Notch 7,0.50,208.231,209.285,0.51,0.22,2.11
Notch 8,0.50,208.458,209.511,0.51,0.23,2.11
Notch 9,0.50,208.684,209.737,0.51,0.23,2.11
Notch 10,0.50,208.910,209.964,0.51,0.22,2.11
Notch 11,0.50,209.137,210.190,0.51,0.23,2.11
Notch 12,0.50,209.363,210.416,0.51,0.23,2.11
Notch 13,0.50,209.590,210.643,0.51,0.22,2.11
Notch 14,0.50,209.816,210.869,0.51,0.23,2.11
Notch 15,0.50,210.042,211.095,0.51,0.23,2.11
Notch 16,0.50,210.269,211.322,0.51,0.22,2.11
Notch 17,0.50,210.495,211.548,0.51,0.23,2.11
Notch 18,0.50,210.721,211.775,0.51,0.23,2.11
Notch 19,0.50,210.948,212.001,0.51,0.22,2.11
Notch 20,0.50,211.174,212.227,0.51,0.23,2.11
Notch 21,0.50,211.400,212.454,0.51,0.22,2.11
Notch 22,0.50,211.627,212.680,0.51,0.23,2.11
,
Pools in May
Pool,Length (m),Width (m),Bed level (m),Water level (m),Depth (m),Churn (W/m³)
Pool 1,3.00,2.00,206.336,207.35,1.01,107
Pool 2,3.00,2.00,206.563,207.60,1.04,99
Pool 3,3.00,2.00,206.789,207.83,1.05,95
Pool 4,3.00,2.00,207.015,208.06,1.05,94
Pool 5,3.00,2.00,207.242,208.29,1.05,94
Pool 6,3.00,2.00,207.468,208.52,1.05,93
Pool 7,3.00,2.00,207.695,208.74,1.05,94
Pool 8 (bend),3.00,4.00,207.921,208.97,1.05,47
Pool 9,3.00,2.00,208.147,209.20,1.05,93
Pool 10,3.00,2.00,208.374,209.42,1.05,93
Pool 11,3.00,2.00,208.600,209.65,1.05,93
Pool 12,3.00,2.00,208.826,209.88,1.05,93
Pool 13,3.00,2.00,209.053,210.10,1.05,93
Pool 14,3.00,2.00,209.279,210.33,1.05,93
Pool 15 (bend),3.00,4.00,209.505,210.56,1.05,47
Pool 16,3.00,2.00,209.732,210.78,1.05,93
Pool 17,3.00,2.00,209.958,211.01,1.05,93
Pool 18,3.00,2.00,210.185,211.24,1.05,93
Pool 19,3.00,2.00,210.411,211.46,1.05,93
Pool 20,3.00,2.00,210.637,211.69,1.05,93
Pool 21,3.00,2.00,210.864,211.91,1.05,93
,
Who can pass
Species,Jan,Feb,Mar,Apr,May,Jun,Jul,Aug,Sep,Oct,Nov,Dec
Atlantic salmon,"passes, not migrating","passes, not migrating","passes, not migrating","passes, not migrating",stopped at Notch 1 (drop),stopped at Notch 1 (drop),stopped at Notch 1 (sill),"stopped at Notch 1 (drop), not migrating","passes, not migrating",passes,passes,passes
Brown trout,passes,"passes, not migrating","passes, not migrating","stopped at Notch 1 (drop), not migrating","stopped at Notch 1 (drop), not migrating","stopped at Notch 1 (drop), not migrating","stopped at Notch 1 (drop), not migrating","stopped at Notch 1 (drop), not migrating",stopped at Notch 1 (drop),passes,passes,passes
Grayling,"stopped at Notch 1 (drop), not migrating","stopped at Notch 1 (drop), not migrating",stopped at Notch 1 (drop),stopped at Notch 1 (drop),stopped at Notch 1 (drop),"stopped at Notch 1 (drop), not migrating","stopped at Notch 1 (drop), not migrating","stopped at Notch 1 (drop), not migrating","stopped at Notch 1 (drop), not migrating","stopped at Notch 1 (drop), not migrating","stopped at Notch 1 (drop), not migrating","stopped at Notch 1 (speed), not migrating"
,
River levels and flows
Month,Jan,Feb,Mar,Apr,May,Jun,Jul,Aug,Sep,Oct,Nov,Dec
Upstream (m),212.36,212.32,212.30,212.22,212.14,212.08,212.05,212.09,212.18,212.29,212.35,212.38
Downstream (m),207.42,207.36,207.31,207.18,207.04,206.95,206.90,206.97,207.12,207.31,207.41,207.46
Fall (m),4.94,4.96,4.99,5.04,5.10,5.13,5.15,5.12,5.06,4.98,4.94,4.92
Ladder flow (L/s),400,375,363,313,264,228,211,234,289,356,394,413
,
Species' limits
Species,Keeps to the bed,Highest drop (mm),Fastest jet (m/s),Most churn (W/m³),Most between rests (openings),Narrowest opening (m),Least water over a sill (m),Shallowest pool (m),Shortest pool (m)
Atlantic salmon,No,300,2.50,200,12,0.30,0.40,0.80,2.70
Brown trout,No,250,2.20,180,10,0.20,0.20,0.50,1.80
Grayling,No,200,1.90,150,8,0.20,0.25,0.60,1.80
