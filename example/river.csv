date,hour,height_m,salt_g_per_l
2027-02-01,0,0.14,0.2
2027-02-01,1,0.62,0.2
2027-02-01,2,1.08,0.3
2027-02-01,3,1.41,0.3
2027-02-01,4,1.54,0.4
2027-02-01,5,1.44,0.4
2027-02-01,6,1.14,0.4
2027-02-01,7,0.71,0.4
2027-02-01,8,0.25,0.4
2027-02-01,9,-0.12,0.3
2027-02-01,10,-0.33,0.3
2027-02-01,11,-0.33,0.3
2027-02-01,12,-0.14,0.2
2027-02-01,13,0.19,0.3
2027-02-01,14,0.56,0.3
2027-02-01,15,0.87,0.3
2027-02-01,16,1.04,0.4
2027-02-01,17,1.01,0.5
2027-02-01,18,0.80,0.5
2027-02-01,19,0.46,0.5
2027-02-01,20,0.07,0.5
2027-02-01,21,-0.25,0.4
2027-02-01,22,-0.42,0.4
2027-02-01,23,-0.38,0.3
2027-02-02,0,-0.14,0.3
2027-02-02,1,0.27,0.3
2027-02-02,2,0.74,0.3
2027-02-02,3,1.18,0.4
2027-02-02,4,1.47,0.5
2027-02-02,5,1.55,0.6
2027-02-02,6,1.40,0.6
2027-02-02,7,1.06,0.7
2027-02-02,8,0.60,0.7
2027-02-02,9,0.14,0.6
2027-02-02,10,-0.22,0.6
2027-02-02,11,-0.41,0.5
2027-02-02,12,-0.37,0.4
2027-02-02,13,-0.15,0.4
2027-02-02,14,0.20,0.5
2027-02-02,15,0.58,0.5
2027-02-02,16,0.89,0.7
2027-02-02,17,1.04,0.8
2027-02-02,18,1.00,0.9
2027-02-02,19,0.78,0.9
2027-02-02,20,0.43,0.9
2027-02-02,21,0.06,0.9
2027-02-02,22,-0.23,0.8
2027-02-02,23,-0.37,0.7
2027-02-03,0,-0.30,0.6
2027-02-03,1,-0.03,0.6
2027-02-03,2,0.39,0.6
2027-02-03,3,0.85,0.7
2027-02-03,4,1.25,0.9
2027-02-03,5,1.50,1.1
2027-02-03,6,1.53,1.3
2027-02-03,7,1.33,1.5
2027-02-03,8,0.95,1.6
2027-02-03,9,0.47,1.5
2027-02-03,10,0.01,1.5
2027-02-03,11,-0.33,1.3
2027-02-03,12,-0.47,1.2
2027-02-03,13,-0.40,1.1
2027-02-03,14,-0.14,1.1
2027-02-03,15,0.23,1.2
2027-02-03,16,0.62,1.4
2027-02-03,17,0.92,1.7
2027-02-03,18,1.06,1.9
2027-02-03,19,1.00,2.2
2027-02-03,20,0.77,2.3
2027-02-03,21,0.42,2.3
2027-02-03,22,0.06,2.2
2027-02-03,23,-0.21,2.0
2027-02-04,0,-0.31,1.8
2027-02-04,1,-0.21,1.6
2027-02-04,2,0.08,1.5
2027-02-04,3,0.50,1.5
2027-02-04,4,0.94,1.8
2027-02-04,5,1.31,2.1
2027-02-04,6,1.51,2.5
2027-02-04,7,1.48,2.9
2027-02-04,8,1.24,3.1
2027-02-04,9,0.83,3.2
2027-02-04,10,0.34,3.0
2027-02-04,11,-0.11,2.8
2027-02-04,12,-0.42,2.5
2027-02-04,13,-0.53,2.1
2027-02-04,14,-0.42,1.9
2027-02-04,15,-0.12,1.9
2027-02-04,16,0.28,2.1
2027-02-04,17,0.67,2.5
2027-02-04,18,0.97,3.0
2027-02-04,19,1.09,3.4
2027-02-04,20,1.02,3.8
2027-02-04,21,0.77,4.0
2027-02-04,22,0.42,3.9
2027-02-04,23,0.07,3.6
2027-02-05,0,-0.18,3.2
2027-02-05,1,-0.26,2.8
2027-02-05,2,-0.13,2.4
2027-02-05,3,0.17,2.3
2027-02-05,4,0.59,2.4
2027-02-05,5,1.01,2.7
2027-02-05,6,1.34,3.2
2027-02-05,7,1.49,3.7
2027-02-05,8,1.42,4.2
2027-02-05,9,1.13,4.4
2027-02-05,10,0.69,4.4
2027-02-05,11,0.20,4.2
2027-02-05,12,-0.23,3.7
2027-02-05,13,-0.51,3.2
2027-02-05,14,-0.57,2.8
2027-02-05,15,-0.41,2.5
2027-02-05,16,-0.08,2.5
2027-02-05,17,0.34,2.8
2027-02-05,18,0.74,3.3
2027-02-05,19,1.03,3.9
2027-02-05,20,1.13,4.4
2027-02-05,21,1.04,4.8
2027-02-05,22,0.77,4.9
2027-02-05,23,0.42,4.7
2027-02-06,0,0.08,4.3
2027-02-06,1,-0.15,3.7
2027-02-06,2,-0.21,3.2
2027-02-06,3,-0.06,2.8
2027-02-06,4,0.25,2.6
2027-02-06,5,0.66,2.7
2027-02-06,6,1.06,3.1
2027-02-06,7,1.35,3.6
2027-02-06,8,1.46,4.2
2027-02-06,9,1.34,4.5
2027-02-06,10,1.01,4.7
2027-02-06,11,0.56,4.6
2027-02-06,12,0.07,4.3
2027-02-06,13,-0.34,3.7
2027-02-06,14,-0.58,3.2
2027-02-06,15,-0.59,2.7
2027-02-06,16,-0.39,2.5
2027-02-06,17,-0.02,2.5
2027-02-06,18,0.42,2.8
2027-02-06,19,0.83,3.2
2027-02-06,20,1.10,3.7
2027-02-06,21,1.18,4.2
2027-02-06,22,1.06,4.4
2027-02-06,23,0.78,4.4
2027-02-07,0,0.42,4.2
2027-02-07,1,0.09,3.7
2027-02-07,2,-0.13,3.2
2027-02-07,3,-0.17,2.7
2027-02-07,4,-0.01,2.3
2027-02-07,5,0.31,2.2
2027-02-07,6,0.71,2.4
2027-02-07,7,1.09,2.7
2027-02-07,8,1.34,3.1
2027-02-07,9,1.40,3.5
2027-02-07,10,1.24,3.8
2027-02-07,11,0.89,3.8
2027-02-07,12,0.42,3.7
2027-02-07,13,-0.06,3.3
2027-02-07,14,-0.43,2.9
2027-02-07,15,-0.62,2.4
2027-02-07,16,-0.59,2.1
2027-02-07,17,-0.34,1.9
2027-02-07,18,0.07,1.9
2027-02-07,19,0.52,2.1
2027-02-07,20,0.92,2.4
2027-02-07,21,1.18,2.8
2027-02-07,22,1.23,3.0
2027-02-07,23,1.09,3.2
2027-02-08,0,0.78,3.1
2027-02-08,1,0.42,2.9
2027-02-08,2,0.08,2.5
2027-02-08,3,-0.12,2.1
2027-02-08,4,-0.14,1.8
2027-02-08,5,0.03,1.6
2027-02-08,6,0.36,1.5
2027-02-08,7,0.74,1.6
2027-02-08,8,1.10,1.9
2027-02-08,9,1.31,2.1
2027-02-08,10,1.33,2.4
2027-02-08,11,1.13,2.5
2027-02-08,12,0.76,2.5
2027-02-08,13,0.29,2.4
2027-02-08,14,-0.17,2.1
2027-02-08,15,-0.51,1.8
2027-02-08,16,-0.65,1.5
2027-02-08,17,-0.56,1.3
2027-02-08,18,-0.26,1.2
2027-02-08,19,0.17,1.2
2027-02-08,20,0.64,1.4
2027-02-08,21,1.03,1.6
2027-02-08,22,1.26,1.8
2027-02-08,23,1.28,1.9
2027-02-09,0,1.10,1.9
2027-02-09,1,0.78,1.9
2027-02-09,2,0.40,1.7
2027-02-09,3,0.07,1.5
2027-02-09,4,-0.12,1.2
2027-02-09,5,-0.13,1.0
2027-02-09,6,0.06,0.9
2027-02-09,7,0.39,0.9
2027-02-09,8,0.76,0.9
2027-02-09,9,1.09,1.0
2027-02-09,10,1.27,1.1
2027-02-09,11,1.25,1.2
2027-02-09,12,1.03,1.3
2027-02-09,13,0.64,1.2
2027-02-09,14,0.17,1.1
2027-02-09,15,-0.26,1.0
2027-02-09,16,-0.56,0.8
2027-02-09,17,-0.65,0.7
2027-02-09,18,-0.51,0.5
2027-02-09,19,-0.17,0.5
2027-02-09,20,0.29,0.5
2027-02-09,21,0.76,0.5
2027-02-09,22,1.14,0.6
2027-02-09,23,1.34,0.6
2027-02-10,0,1.32,0.6
2027-02-10,1,1.11,0.6
2027-02-10,2,0.76,0.6
2027-02-10,3,0.37,0.6
2027-02-10,4,0.04,0.5
2027-02-10,5,-0.14,0.4
2027-02-10,6,-0.13,0.3
2027-02-10,7,0.07,0.3
2027-02-10,8,0.40,0.3
2027-02-10,9,0.77,0.3
2027-02-10,10,1.07,0.4
2027-02-10,11,1.22,0.4
2027-02-10,12,1.17,0.5
2027-02-10,13,0.92,0.5
2027-02-10,14,0.53,0.5
2027-02-10,15,0.07,0.5
2027-02-10,16,-0.33,0.4
2027-02-10,17,-0.58,0.3
2027-02-10,18,-0.62,0.3
2027-02-10,19,-0.43,0.2
2027-02-10,20,-0.06,0.2
2027-02-10,21,0.42,0.2
2027-02-10,22,0.89,0.3
2027-02-10,23,1.24,0.3
