6 panels of 8 mm glass: 3 flagged, 3 accepted
Lengths are in mm, and warp/t is the warp divided by the thickness.
Angles are in degrees: yaw about z, then pitch about the turned y, then roll about the turned x.
The jig rotation is a unit quaternion.

Flagged
panel  class   edge    warp   limit    over  warp/t    yaw    pitch   roll     jig_w     jig_x      jig_y      jig_z
A2     small   1242  22.710  12.000  10.710    2.84  0.000  -13.852  5.546  0.991541  0.048022  -0.120445   0.005833
B2     small   1213  23.251  12.000  11.251    2.91  0.000   -7.210  6.766  0.996282  0.058892  -0.062765   0.003710
C2     medium  1800  35.053  20.000  15.053    4.38  0.000    1.343  7.925  0.997541  0.069102   0.011692  -0.000810

Accepted
panel  class   edge    warp   limit  warp/t    yaw    pitch   roll     jig_w     jig_x      jig_y      jig_z
A1     small   1236   7.646  12.000    0.96  0.000  -13.496  5.554  0.991907  0.048112  -0.117362   0.005693
B1     small   1210   7.702  12.000    0.96  0.000   -6.843  6.041  0.996831  0.052598  -0.059596   0.003145
C1     medium  1801  11.721  20.000    1.47  0.000    1.718  6.449  0.998305  0.056241   0.014971  -0.000843
