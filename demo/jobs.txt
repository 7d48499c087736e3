NOT CLEAR
Cells under the slope: 3,192 clear, 76 vegetation, 709 ground, 123 uncertain, 12 unsurveyed.

Job  Out      Side       East       North  Above  Growth  Leave   Trim   Area     Size  Do
1      3  11 right  254023.00  9312049.00   1.27    0.00      -      -    192  16 x 12  look
2     41    7 left  254061.00  9312067.00   7.26    9.00   0.00   9.26     64    8 x 8  cut
3     97  13 right  254117.00  9312047.00  12.50   15.82   1.22  14.50    128  12 x 12  cut
4    131   19 left  254151.00  9312079.00   6.48   10.85   2.24   8.48     48    8 x 8  cut
5    155   1 right  254175.00  9312059.00  -1.38    4.04   3.42   0.62     16    4 x 4  cut soon
6    203  23 right  254223.00  9312037.00   9.30   13.40   1.89  11.30     64    8 x 8  cut
7    245   3 right  254265.00  9312057.00   1.39    0.00      -      -    188  34 x 12  look
8    247   33 left  254267.00  9312093.00  19.28   11.30      -      -     48    8 x 8  look
9    251   41 left  254271.00  9312101.00   6.62    0.00      -      -     64   26 x 4  look
10   245   39 left  254265.00  9312099.00   8.11    0.00      -      -  2,836  74 x 48  report
11   175   13 left  254195.00  9312073.00      ?       ?      -      -     48    8 x 8  survey

Each job is placed at its worst cell. Cut its growth down to Leave, measured from the ground.
The ground is an estimate, so cut lower if need be, to take Trim off the top of the worst growth.
Out and Side are measured from --from, looking toward --to. Size is east-west by north-south.
Area is in square meters, and the rest are in meters.
