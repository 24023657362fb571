formation,dancer,x,y
1,1,-3.5,0
1,2,-2.5,0
1,3,-1.5,0
1,4,-0.5,0
1,5,0.5,0
1,6,1.5,0
1,7,2.5,0
1,8,3.5,0
1,9,-3.5,1.5
1,10,-2.5,1.5
1,11,-1.5,1.5
1,12,-0.5,1.5
1,13,0.5,1.5
1,14,1.5,1.5
1,15,2.5,1.5
1,16,3.5,1.5
1,17,-3.5,3
1,18,-2.5,3
1,19,-1.5,3
1,20,-0.5,3
1,21,0.5,3
1,22,1.5,3
1,23,2.5,3
1,24,3.5,3
2,1,5,0
2,2,4.87,1.11
2,3,4.5,2.17
2,4,3.91,3.12
2,5,3.12,3.91
2,6,2.17,4.5
2,7,1.11,4.87
2,8,0,5
2,9,-1.11,4.87
2,10,-2.17,4.5
2,11,-3.12,3.91
2,12,-3.91,3.12
2,13,-4.5,2.17
2,14,-4.87,1.11
2,15,-5,0
2,16,-4.2,-2
2,17,-3,-2
2,18,-1.8,-2
2,19,-0.6,-2
2,20,0.6,-2
2,21,1.8,-2
2,22,3,-2
2,23,4.2,-2
2,24,0,1.3
3,1,1.2,0.4
3,2,3.1,2.7
3,3,0.8,4.4
3,4,5.2,-0.9
3,5,2.3,-2.1
3,6,6.4,3.3
3,7,4.1,5.2
3,8,0.6,-3.4
3,9,6.9,0.8
3,10,2,1.9
3,11,4.6,1.1
3,12,5.8,-3
3,13,-1.2,0.4
3,14,-3.1,2.7
3,15,-0.8,4.4
3,16,-5.2,-0.9
3,17,-2.3,-2.1
3,18,-6.4,3.3
3,19,-4.1,5.2
3,20,-0.6,-3.4
3,21,-6.9,0.8
3,22,-2,1.9
3,23,-4.6,1.1
3,24,-5.8,-3
4,1,0.84,2.95
4,2,1.33,5.89
4,3,-1.51,6.21
4,4,4.95,3.82
4,5,3.04,1.33
4,6,3.89,8.06
4,7,0.95,8.55
4,8,2.22,-0.64
4,9,5.58,6.14
4,10,0.78,4.65
4,11,3.43,5.25
4,12,6.52,2.3
4,13,-1.24,1.75
4,14,-4.03,2.79
4,15,-2.89,5.41
4,16,-4.05,-1.38
4,17,-0.94,-0.97
4,18,-7.19,1.66
4,19,-6.15,4.45
4,20,1.18,-1.24
4,21,-6.38,-0.76
4,22,-2.68,2.65
4,23,-4.53,0.65
4,24,-3.52,-3.5
