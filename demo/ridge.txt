NOT CLEAR
Cells under the slope: 3,192 clear, 76 vegetation, 709 ground, 123 uncertain, 12 unsurveyed.

Label       Above  Growth       East       North  Out      Side  Cells     Size  Note
vegetation  12.50   15.82  254117.00  9312047.00   97  13 right     32  12 x 12
vegetation   9.30   13.40  254223.00  9312037.00  203  23 right     16    8 x 8
vegetation   7.26    9.00  254061.00  9312067.00   41    7 left     16    8 x 8
vegetation   6.48   10.85  254151.00  9312079.00  131   19 left     12    8 x 8
ground       8.11    0.00  254265.00  9312099.00  245   39 left    709  74 x 48
uncertain   19.28   11.30  254267.00  9312093.00  247   33 left     12    8 x 8  growth on high ground
uncertain    1.39    0.00  254265.00  9312057.00  245   3 right     47  34 x 12  a ridge or low brush
uncertain    1.27    0.00  254023.00  9312049.00    3  11 right     48  16 x 12  a ridge or low brush
uncertain    6.62    0.00  254271.00  9312101.00  251   41 left     16   26 x 4  near a gap or the edge
unsurveyed      ?       ?  254195.00  9312073.00  175   13 left     12    8 x 8

Each line is a patch of touching cells, and gives the one that's farthest above the slope.
Growth is its height over the estimated ground. Out and Side are measured from --from, looking
toward --to. Size is east-west by north-south. All are in meters.
