ncols 160
nrows 60
xllcorner 254000
yllcorner 9312000
cellsize 2
NODATA_value -9999
1520.03 1520.04 1520.08 1520.09 1520.11 1520.16 1520.21 1520.23 1520.25 1520.25 1520.29 1520.30 1520.32 1520.34 1520.38 1520.44 1520.47 1520.49 1520.52 1520.51 1520.55 1520.59 1520.63 1520.67 1520.70 1520.68 1520.74 1520.78 1520.80 1520.81 1520.86 1520.87 1520.95 1520.98 1521.00 1521.02 1521.09 1521.10 1521.15 1521.19 1521.20 1521.23 1521.28 1521.30 1521.32 1521.36 1521.43 1521.42 1521.46 1521.53 1521.54 1521.59 1521.63 1521.65 1521.73 1521.72 1521.76 1521.79 1521.85 1521.86 1521.90 1521.96 1521.96 1522.01 1522.07 1522.05 1522.08 1522.12 1522.19 1522.21 1522.22 1522.25 1522.28 1522.32 1522.33 1522.40 1522.44 1522.47 1522.48 1522.52 1522.50 1522.54 1522.61 1522.62 1522.63 1522.68 1522.69 1522.73 1522.72 1522.74 1522.78 1522.79 1522.83 1522.89 1523.15 1523.60 1524.06 1524.53 1525.04 1525.47 1525.93 1526.39 1526.90 1527.34 1527.79 1528.24 1528.71 1529.18 1529.68 1530.11 1530.57 1531.06 1531.52 1532.03 1532.44 1532.93 1533.42 1533.86 1534.37 1534.80 1535.26 1535.74 1536.19 1536.68 1537.14 1537.65 1538.12 1538.57 1539.02 1539.50 1539.97 1540.44 1540.92 1540.55 1540.10 1539.69 1539.34 1538.91 1538.53 1538.09 1537.72 1537.30 1536.90 1536.49 1536.08 1535.65 1535.25 1534.89 1534.48 1534.08 1533.64 1533.26 1532.86 1532.45 1532.05 1531.63 1531.23 1530.83 1530.40 1530.03
1520.07 1520.04 1520.12 1520.14 1520.14 1520.13 1520.20 1520.18 1520.26 1520.26 1520.25 1520.28 1520.33 1520.35 1520.39 1520.43 1520.41 1520.42 1520.51 1520.48 1520.56 1520.54 1520.61 1520.64 1520.68 1520.69 1520.74 1520.73 1520.79 1520.80 1520.87 1520.89 1520.91 1520.94 1520.95 1520.98 1521.05 1521.08 1521.14 1521.16 1521.17 1521.22 1521.28 1521.30 1521.31 1521.39 1521.43 1521.42 1521.49 1521.51 1521.58 1521.58 1521.62 1521.67 1521.73 1521.72 1521.76 1521.82 1521.87 1521.89 1521.92 1521.98 1522.01 1522.00 1522.08 1522.07 1522.11 1522.18 1522.19 1522.24 1522.23 1522.31 1522.30 1522.32 1522.38 1522.39 1522.44 1522.49 1522.50 1522.49 1522.53 1522.57 1522.60 1522.63 1522.65 1522.65 1522.68 1522.74 1522.74 1522.79 1522.82 1522.82 1522.85 1522.87 1523.15 1523.65 1524.09 1524.58 1525.01 1525.50 1525.96 1526.41 1526.87 1527.31 1527.81 1528.25 1528.73 1529.17 1529.63 1530.10 1530.60 1531.03 1531.54 1531.97 1532.45 1532.90 1533.39 1533.82 1534.31 1534.81 1535.24 1535.73 1536.18 1536.65 1537.11 1537.58 1538.11 1538.57 1539.04 1539.52 1540.00 1540.42 1540.92 1540.51 1540.11 1539.73 1539.32 1538.92 1538.47 1538.10 1537.70 1537.30 1536.89 1536.50 1536.06 1535.70 1535.26 1534.87 1534.49 1534.07 1533.64 1533.24 1532.84 1532.45 1532.07 1531.66 1531.23 1530.82 1530.44 1530.01
1520.04 1520.03 1520.06 1520.11 1520.14 1520.16 1520.16 1520.22 1520.22 1520.22 1520.24 1520.31 1520.34 1520.36 1520.37 1520.37 1520.39 1520.42 1520.45 1520.52 1520.54 1520.56 1520.55 1520.59 1520.62 1520.69 1520.67 1520.74 1520.77 1520.79 1520.85 1520.84 1520.89 1520.91 1520.94 1520.97 1521.02 1521.05 1521.08 1521.17 1521.17 1521.24 1521.27 1521.31 1521.34 1521.40 1536.08 1536.86 1536.08 1521.52 1521.54 1521.62 1521.64 1521.65 1521.69 1521.77 1521.77 1521.82 1521.87 1521.92 1521.93 1521.96 1522.00 1522.01 1522.10 1522.08 1522.17 1522.16 1522.19 1522.26 1522.29 1522.29 1522.34 1522.36 1522.41 1522.41 1522.47 1522.51 1522.52 1522.56 1522.59 1522.58 1522.63 1522.66 1522.67 1522.66 1522.72 1522.76 1522.74 1522.79 1522.83 1522.83 1522.82 1522.88 1523.15 1523.65 1524.10 1524.54 1525.04 1525.48 1525.93 1526.42 1526.89 1527.35 1527.81 1528.26 1528.72 1529.18 1529.64 1530.13 1530.56 1531.01 1531.51 1531.96 1532.43 1532.90 1533.35 1533.81 1534.27 1534.78 1535.26 1535.72 1536.15 1536.67 1537.14 1537.59 1538.03 1538.55 1539.01 1539.49 1539.93 1540.44 1540.88 1540.50 1540.07 1539.68 1539.31 1538.90 1538.50 1538.07 1537.67 1537.28 1536.85 1536.47 1536.10 1535.69 1535.29 1534.85 1534.48 1534.08 1533.67 1533.26 1532.84 1532.43 1532.08 1531.68 1531.23 1530.86 1530.43 1530.04
1520.06 1520.05 1520.09 1520.09 1520.12 1520.11 1520.15 1520.17 1520.23 1520.21 1520.27 1520.25 1520.33 1520.30 1520.32 1520.35 1520.42 1520.43 1520.47 1520.47 1520.48 1520.52 1520.55 1520.61 1520.59 1520.63 1520.70 1520.68 1520.77 1520.76 1520.81 1520.85 1520.90 1520.88 1520.97 1520.96 1521.03 1521.03 1521.11 1521.11 1521.15 1521.18 1521.24 1521.28 1521.35 1536.66 1538.97 1540.06 1539.26 1536.71 1521.59 1521.61 1521.65 1521.70 1521.70 1521.74 1521.78 1521.83 1521.88 1521.91 1521.94 1522.00 1522.04 1522.07 1522.07 1522.11 1522.15 1522.18 1522.23 1522.24 1522.30 1522.32 1522.35 1522.40 1522.44 1522.43 1522.46 1522.53 1522.51 1522.52 1522.56 1522.62 1522.64 1522.68 1522.68 1522.67 1522.71 1522.76 1522.76 1522.77 1522.80 1522.83 1522.84 1522.87 1523.15 1523.61 1524.11 1524.57 1525.01 1525.45 1525.92 1526.40 1526.88 1527.32 1527.81 1528.24 1528.68 1529.17 1529.63 1530.09 1530.57 1530.99 1531.48 1531.96 1532.39 1532.85 1533.32 1533.80 1534.27 1534.73 1535.22 1535.66 1536.14 1536.64 1537.10 1537.60 1538.07 1538.50 1538.98 1539.46 1539.94 1540.40 1540.91 1540.47 1540.08 1539.66 1539.30 1538.88 1538.50 1538.05 1537.68 1537.28 1536.84 1536.49 1536.09 1535.64 1535.30 1534.89 1534.47 1534.07 1533.65 1533.24 1532.86 1532.49 1532.05 1531.66 1531.25 1530.87 1530.48 1530.07
1520.03 1520.05 1520.05 1520.10 1520.14 1520.16 1520.13 1520.17 1520.17 1520.21 1520.26 1520.25 1520.30 1520.33 1520.35 1520.33 1520.40 1520.43 1520.46 1520.42 1520.45 1520.50 1520.54 1520.56 1520.57 1520.63 1520.67 1520.70 1520.72 1520.76 1520.80 1520.80 1520.85 1520.87 1520.91 1520.98 1520.99 1521.03 1521.07 1521.13 1521.14 1521.21 1521.21 1521.31 1521.30 1538.29 1540.55 1541.54 1540.73 1538.45 1521.54 1521.60 1521.66 1521.69 1521.73 1521.77 1521.79 1521.87 1521.90 1521.94 1521.99 1522.00 1522.03 1522.06 1522.10 1522.13 1522.17 1522.20 1522.25 1522.27 1522.30 1522.35 1522.36 1522.43 1522.45 1522.45 1522.51 1522.50 1522.52 1522.60 1522.57 1522.59 1522.67 1522.64 1522.70 1522.72 1522.72 1522.74 1522.81 1522.79 1522.80 1522.83 1522.87 1522.86 1523.15 1523.65 1524.07 1524.53 1524.98 1525.50 1525.93 1526.40 1526.85 1527.34 1527.76 1528.22 1528.70 1529.12 1529.61 1530.09 1530.54 1531.00 1531.49 1531.92 1532.41 1532.85 1533.30 1533.78 1534.24 1534.70 1535.18 1535.64 1536.13 1536.62 1537.09 1537.57 1538.01 1538.51 1538.99 1539.44 1539.95 1540.37 1540.90 1540.49 1540.10 1539.69 1539.28 1538.86 1538.48 1538.09 1537.67 1537.27 1536.89 1536.45 1536.06 1535.64 1535.29 1534.88 1534.48 1534.06 1533.65 1533.27 1532.90 1532.46 1532.07 1531.67 1531.29 1530.85 1530.49 1530.03
1520.05 1520.07 1520.07 1520.11 1520.10 1520.11 1520.14 1520.15 1520.20 1520.21 1520.24 1520.28 1520.29 1520.31 1520.34 1520.36 1520.38 1520.38 1520.41 1520.45 1520.48 1520.51 1520.53 1520.56 1520.56 1520.62 1520.62 1520.68 1520.68 1520.71 1520.80 1520.83 1520.83 1520.85 1520.94 1520.97 1520.97 1521.05 1521.09 1521.11 1521.14 1521.16 1521.21 1521.27 1521.33 1538.15 1540.47 1541.32 1540.56 1538.32 1521.54 1521.61 1521.64 1521.70 1521.74 1521.79 1521.84 1521.85 1521.90 1521.91 1521.96 1521.99 1522.07 1522.08 1522.14 1522.18 1522.19 1522.21 1522.25 1522.30 1522.32 1522.34 1522.41 1522.43 1522.47 1522.50 1522.52 1522.55 1522.57 1522.58 1522.63 1522.66 1522.64 1522.66 1522.68 1522.72 1522.77 1522.77 1522.81 1522.80 1522.83 1522.83 1522.87 1522.87 1523.15 1523.63 1524.10 1524.58 1525.00 1525.50 1525.95 1526.37 1526.86 1527.33 1527.79 1528.23 1528.67 1529.14 1529.61 1530.07 1530.51 1531.01 1531.45 1531.89 1532.37 1532.82 1533.31 1533.75 1534.24 1534.70 1535.20 1535.66 1536.10 1536.61 1537.07 1537.52 1538.03 1538.45 1538.95 1539.44 1539.89 1540.38 1540.88 1540.45 1540.07 1539.64 1539.28 1538.88 1538.44 1538.07 1537.65 1537.23 1536.84 1536.48 1536.06 1535.67 1535.25 1534.85 1534.47 1534.08 1533.70 1533.28 1532.87 1532.51 1532.09 1531.70 1531.30 1530.88 1530.47 1530.05
1520.05 1520.07 1520.10 1520.11 1520.11 1520.12 1520.17 1520.14 1520.17 1520.20 1520.22 1520.24 1520.24 1520.28 1520.28 1520.32 1520.33 1520.36 1520.40 1520.41 1520.43 1520.47 1520.51 1520.52 1520.55 1520.59 1520.63 1520.63 1520.70 1520.70 1520.78 1520.77 1520.85 1520.84 1520.90 1520.93 1521.00 1521.04 1521.04 1521.07 1521.16 1521.18 1521.22 1521.26 1521.30 1536.65 1539.03 1540.03 1539.34 1536.81 1521.59 1521.59 1521.67 1521.68 1521.75 1521.78 1521.84 1521.84 1521.92 1521.97 1521.96 1522.04 1522.05 1522.12 1522.17 1522.15 1522.21 1522.25 1522.31 1522.34 1522.32 1522.36 1522.40 1522.46 1522.49 1522.50 1522.55 1522.57 1522.60 1522.61 1522.61 1522.66 1522.69 1522.72 1522.70 1522.71 1522.75 1522.76 1522.79 1522.79 1522.84 1522.85 1522.85 1522.86 1523.19 1523.62 1524.12 1524.54 1525.03 1525.44 1525.92 1526.40 1526.84 1527.29 1527.78 1528.19 1528.69 1529.13 1529.58 1530.04 1530.50 1530.98 1531.43 1531.90 1532.37 1532.85 1533.30 1533.75 1534.24 1534.70 1535.19 1535.62 1536.10 1536.59 1537.03 1537.51 1538.00 1538.46 1538.96 1539.41 1539.88 1540.38 1540.85 1540.48 1540.07 1539.64 1539.24 1538.86 1538.45 1538.06 1537.65 1537.28 1536.88 1536.48 1536.08 1535.69 1535.26 1534.90 1534.46 1534.06 1533.68 1533.26 1532.87 1532.50 1532.07 1531.69 1531.28 1530.92 1530.47 1530.09
1520.04 1520.03 1520.06 1520.08 1520.09 1520.12 1520.14 1520.15 1520.17 1520.19 1520.21 1520.20 1520.26 1520.26 1520.31 1520.29 1520.34 1520.34 1520.39 1520.42 1520.44 1520.46 1520.51 1520.50 1520.57 1520.57 1520.62 1520.62 1520.64 1520.69 1520.74 1520.76 1520.83 1520.83 1520.90 1520.95 1520.98 1521.03 1521.07 1521.11 1521.11 1521.18 1521.21 1521.26 1521.32 1521.36 1535.81 1536.85 1535.90 1521.50 1521.55 1521.64 1521.63 1521.71 1521.77 1521.77 1521.84 1521.86 1521.92 1521.95 1521.98 1522.06 1522.08 1522.14 1522.16 1522.22 1522.24 1522.23 1522.27 1522.36 1522.37 1522.41 1522.45 1522.45 1522.50 1522.52 1522.51 1522.57 1522.62 1522.62 1522.66 1522.64 1522.68 1522.71 1522.73 1522.77 1522.77 1522.79 1522.81 1522.83 1522.84 1522.85 1522.86 1522.91 1523.18 1523.65 1524.08 1524.58 1524.99 1525.46 1525.91 1526.40 1526.85 1527.28 1527.73 1528.22 1528.66 1529.10 1529.56 1530.05 1530.51 1530.98 1531.40 1531.88 1532.33 1532.82 1533.26 1533.73 1534.21 1534.66 1535.16 1535.59 1536.07 1536.57 1537.01 1537.49 1537.99 1538.45 1538.94 1539.42 1539.91 1540.33 1540.83 1540.43 1540.02 1539.66 1539.23 1538.86 1538.42 1538.04 1537.66 1537.27 1536.85 1536.48 1536.05 1535.66 1535.25 1534.86 1534.48 1534.10 1533.67 1533.29 1532.89 1532.53 1532.10 1531.72 1531.29 1530.93 1530.47 1530.08
1520.05 1520.05 1520.07 1520.09 1520.09 1520.12 1520.12 1520.15 1520.18 1520.17 1520.21 1520.24 1520.27 1520.23 1520.27 1520.28 1520.30 1520.34 1520.38 1520.37 1520.44 1520.47 1520.50 1520.52 1520.51 1520.57 1520.60 1520.61 1520.68 1520.68 1520.75 1520.79 1520.80 1520.82 1520.90 1520.90 1520.94 1521.02 1521.03 1521.07 1521.12 1521.18 1521.20 1521.25 1521.28 1521.33 1521.41 1521.45 1521.49 1521.55 1521.54 1521.60 1521.67 1521.70 1521.78 1521.78 1521.87 1521.90 1521.93 1521.99 1522.00 1522.04 1522.08 1522.14 1522.18 1522.21 1522.26 1522.28 1522.33 1522.32 1522.40 1522.41 1522.43 1522.45 1522.50 1522.51 1522.55 1522.58 1522.59 1522.61 1522.63 1522.67 1522.72 1522.70 1522.72 1522.74 1522.78 1522.81 1522.79 1522.85 1522.82 1522.84 1522.85 1522.91 1523.16 1523.66 1524.08 1524.54 1524.98 1525.48 1525.91 1526.40 1526.84 1527.29 1527.74 1528.20 1528.66 1529.14 1529.55 1530.01 1530.52 1530.96 1531.42 1531.87 1532.31 1532.78 1533.28 1533.72 1534.20 1534.66 1535.11 1535.57 1536.04 1536.55 1537.00 1537.49 1537.97 1538.45 1538.89 1539.38 1539.88 1540.36 1540.82 1540.43 1540.04 1539.65 1539.23 1538.81 1538.41 1538.05 1537.65 1537.24 1536.86 1536.44 1536.05 1535.66 1535.29 1534.90 1534.47 1534.06 1533.68 1533.32 1532.93 1532.48 1532.10 1531.71 1531.33 1530.92 1530.51 1530.14
1520.05 1520.07 1520.08 1520.11 1520.11 1520.13 1520.12 1520.15 1520.18 1520.20 1520.21 1520.22 1520.23 1520.24 1520.26 1520.31 1520.32 1520.35 1520.36 1520.36 1520.40 1520.42 1520.49 1520.50 1520.51 1520.55 1520.60 1520.61 1520.66 1520.67 1520.71 1520.77 1520.77 1520.84 1520.89 1520.94 1520.95 1521.00 1521.06 1521.09 1521.14 1521.17 1521.19 1521.27 1521.27 1521.36 1521.38 1521.45 1521.49 1521.53 1521.57 1521.61 1521.70 1521.71 1521.78 1521.78 1521.82 1521.87 1521.92 1522.00 1521.99 1522.06 1522.12 1522.13 1522.16 1522.20 1522.22 1522.29 1522.33 1522.34 1522.39 1522.42 1522.46 1522.47 1522.50 1522.56 1522.58 1522.61 1522.61 1522.65 1522.66 1522.70 1522.74 1522.73 1522.75 1522.78 1522.78 1522.79 1522.79 1522.85 1522.85 1522.89 1522.87 1522.92 1523.21 1523.63 1524.12 1524.53 1525.02 1525.48 1525.93 1526.36 1526.82 1527.26 1527.76 1528.20 1528.66 1529.10 1529.56 1530.05 1530.51 1530.95 1531.41 1531.88 1532.31 1532.78 1533.27 1533.73 1534.20 1534.66 1535.11 1535.56 1536.07 1536.55 1537.00 1537.46 1537.97 1538.41 1538.88 1539.38 1539.85 1540.35 1540.79 1540.44 1540.00 1539.62 1539.19 1538.82 1538.43 1538.06 1537.62 1537.22 1536.87 1536.48 1536.06 1535.67 1535.29 1534.88 1534.48 1534.09 1533.68 1533.29 1532.90 1532.48 1532.11 1531.73 1531.34 1530.90 1530.51 1530.15
1520.06 1520.04 1520.04 1520.10 1520.08 1520.11 1520.14 1520.12 1520.14 1520.17 1520.16 1520.20 1520.22 1520.23 1520.27 1520.29 1520.30 1520.34 1520.32 1520.35 1520.38 1520.40 1520.47 1520.50 1520.53 1520.53 1520.59 1520.63 1520.65 1520.69 1520.72 1520.71 1520.77 1520.80 1520.86 1520.90 1520.97 1520.97 1521.05 1521.05 1521.13 1521.15 1521.21 1521.26 1521.27 1521.35 1521.40 1521.42 1521.46 1521.53 1521.56 1521.60 1521.65 1521.72 1521.76 1521.80 1521.83 1521.88 1521.95 1521.98 1522.01 1522.08 1522.11 1522.14 1522.21 1522.23 1522.24 1522.30 1522.32 1522.39 1522.42 1522.41 1522.44 1522.50 1522.52 1522.54 1522.58 1522.58 1522.63 1522.66 1522.70 1522.70 1522.72 1522.71 1522.76 1522.78 1522.80 1522.80 1522.85 1522.85 1522.87 1522.90 1522.91 1522.88 1523.22 1523.65 1524.11 1524.52 1524.98 1525.48 1525.91 1526.40 1526.85 1527.28 1527.74 1528.19 1528.64 1529.12 1529.58 1530.00 1530.47 1530.92 1531.36 1531.83 1532.29 1532.79 1533.22 1533.71 1534.20 1534.63 1535.14 1535.56 1536.04 1536.50 1536.97 1537.46 1537.95 1538.42 1538.87 1539.34 1539.82 1540.32 1540.81 1540.38 1539.98 1539.62 1539.20 1538.79 1538.44 1538.00 1537.65 1537.21 1536.87 1536.45 1536.05 1535.65 1535.29 1534.87 1534.49 1534.08 1533.68 1533.29 1532.89 1532.53 1532.14 1531.74 1531.31 1530.92 1530.56 1530.13
1520.04 1520.02 1520.08 1520.07 1520.07 1520.10 1520.10 1520.12 1520.14 1520.16 1520.17 1520.17 1520.23 1520.23 1520.24 1520.28 1520.26 1520.30 1520.33 1520.36 1520.41 1520.41 1520.43 1520.47 1520.51 1520.51 1520.57 1520.58 1520.60 1520.63 1520.67 1520.73 1520.75 1520.81 1520.87 1520.89 1520.95 1520.96 1521.00 1521.08 1521.11 1521.14 1521.19 1521.27 1521.27 1521.36 1521.36 1521.46 1521.48 1521.51 1521.56 1521.62 1521.68 1521.73 1521.78 1521.79 1521.86 1521.92 1521.93 1522.01 1522.02 1522.08 1522.11 1522.16 1522.22 1522.21 1522.26 1522.34 1522.35 1522.40 1522.40 1522.43 1522.48 1522.52 1522.53 1522.54 1522.58 1522.63 1522.66 1522.64 1522.68 1522.73 1522.74 1522.75 1522.74 1522.78 1522.79 1522.82 1522.83 1522.82 1522.88 1522.87 1522.87 1522.91 1523.18 1523.63 1524.11 1524.52 1525.03 1525.46 1525.90 1526.39 1526.82 1527.24 1527.74 1528.15 1528.62 1529.10 1529.56 1530.03 1530.48 1530.90 1531.38 1531.82 1532.32 1532.76 1533.24 1533.67 1534.16 1534.62 1535.07 1535.57 1536.06 1536.52 1537.01 1537.43 1537.94 1538.41 1538.88 1539.38 1539.83 1540.29 1540.81 1540.42 1539.99 1539.61 1539.19 1538.84 1538.45 1537.99 1537.64 1537.26 1536.84 1536.43 1536.07 1535.66 1535.26 1534.85 1534.47 1534.11 1533.70 1533.31 1532.92 1532.51 1532.14 1531.74 1531.30 1530.94 1530.51 1530.14
1520.06 1520.07 1520.05 1520.10 1520.07 1520.11 1520.13 1520.10 1520.13 1520.16 1520.20 1520.17 1520.20 1520.25 1520.22 1520.28 1520.30 1520.32 1520.32 1520.36 1520.35 1520.39 1520.45 1520.43 1520.49 1520.49 1520.57 1520.59 1520.59 1520.67 1520.70 1520.73 1520.74 1520.82 1520.86 1520.88 1520.90 1520.99 1521.00 1521.08 1521.11 1521.14 1521.19 1521.23 1521.29 1521.36 1521.39 1521.43 1521.49 1521.56 1521.56 1521.63 1521.70 1521.72 1521.75 1521.79 1521.87 1521.91 1521.92 1521.97 1522.03 1522.08 1522.12 1522.15 1522.19 1522.25 1522.30 1522.31 1522.35 1522.40 1522.41 1522.47 1522.45 1522.50 1522.55 1522.55 1522.57 1522.63 1522.65 1522.68 1522.71 1522.70 1522.76 1522.77 1522.80 1522.78 1522.78 1522.84 1522.82 1522.82 1522.88 1522.89 1522.90 1522.88 1523.21 1523.63 1524.10 1524.56 1525.00 1525.45 1525.93 1526.37 1526.83 1527.24 1527.74 1528.16 1528.62 1529.09 1529.56 1530.01 1530.46 1530.92 1531.38 1531.82 1532.29 1532.75 1533.20 1533.68 1534.16 1534.59 1535.08 1535.58 1536.05 1536.48 1537.00 1537.47 1537.93 1538.38 1538.87 1539.33 1539.83 1540.29 1540.78 1550.02 1549.70 1539.62 1539.18 1538.82 1538.43 1538.01 1537.65 1537.21 1536.83 1536.46 1536.07 1535.69 1535.28 1534.89 1534.52 1534.12 1533.69 1533.31 1532.93 1532.52 1532.10 1531.76 1531.33 1530.92 1530.54 1530.12
1520.06 1520.03 1520.03 1520.10 1520.07 1520.10 1520.10 1520.11 1520.16 1520.16 1520.16 1520.20 1520.21 1520.24 1520.23 1520.25 1520.30 1520.29 1520.31 1520.35 1520.38 1520.39 1520.40 1520.48 1520.46 1520.51 1520.53 1520.55 1520.59 1520.64 1520.65 1520.69 1520.76 1520.79 1520.81 1520.87 1520.91 1520.99 1521.04 1521.08 1521.12 1521.15 1521.18 1521.25 1521.27 1521.36 1521.37 1521.44 1521.49 1521.51 1521.59 1521.63 1521.69 1521.72 1521.79 1521.79 1521.85 1521.92 1521.93 1521.99 1522.06 1522.06 1522.12 1522.18 1522.19 1522.24 1522.29 1522.34 1522.36 1522.41 1522.43 1522.44 1522.51 1522.52 1522.53 1522.58 1522.60 1522.60 1522.64 1522.65 1522.69 1522.71 1522.77 1522.73 1522.76 1522.77 1522.80 1522.82 1522.83 1522.84 1522.86 1522.90 1522.92 1522.91 1523.20 1523.63 1524.13 1524.52 1525.00 1525.46 1525.91 1526.39 1526.82 1527.24 1527.69 1528.18 1528.60 1529.07 1529.55 1529.99 1530.48 1530.91 1531.36 1531.80 1532.29 1532.75 1533.23 1533.68 1534.17 1534.61 1535.07 1535.53 1536.03 1536.48 1536.96 1537.45 1537.91 1538.37 1538.88 1539.32 1539.85 1540.33 1550.38 1552.08 1551.57 1549.11 1539.19 1538.78 1538.42 1538.01 1537.63 1537.23 1536.86 1536.46 1536.07 1535.69 1535.29 1534.86 1534.51 1534.12 1533.69 1533.30 1532.94 1532.55 1532.11 1531.75 1531.37 1530.94 1530.53 1530.14
1520.02 1520.07 1520.07 1520.06 1520.10 1520.11 1520.09 1520.14 1520.14 1520.12 1520.16 1520.17 1520.18 1520.22 1520.23 1520.28 1520.27 1520.29 1520.34 1520.31 1520.35 1520.41 1520.42 1520.46 1520.45 1520.52 1520.52 1520.56 1520.59 1520.64 1520.70 1520.72 1520.76 1520.78 1520.85 1520.87 1520.94 1520.97 1520.99 1521.05 1521.11 1521.15 1521.17 1521.22 1521.30 1521.31 1521.39 1521.45 1521.46 1521.50 1521.61 1521.65 1521.69 1521.74 1521.79 1521.82 1521.89 1521.94 1521.97 1522.02 1522.02 1522.07 1522.14 1522.19 1522.19 1522.28 1522.32 1522.30 1522.38 1522.41 1522.42 1522.47 1522.48 1522.52 1522.58 1522.58 1522.61 1522.62 1522.67 1522.68 1522.70 1522.73 1522.75 1522.79 1522.77 1522.78 1522.80 1522.81 1522.85 1522.83 1522.85 1522.88 1522.87 1522.90 1523.22 1523.64 1524.11 1524.56 1525.02 1525.48 1525.91 1526.34 1526.82 1527.24 1527.71 1528.14 1528.61 1529.06 1529.54 1530.01 1530.42 1530.93 1531.35 1531.81 1532.26 1532.73 1533.18 1533.67 1534.15 1534.61 1535.06 1535.57 1536.04 1536.49 1536.94 1537.42 1537.88 1538.40 1538.87 1539.35 1539.83 1540.30 1550.30 1551.88 1551.69 1549.16 1539.22 1538.78 1538.41 1538.01 1537.63 1537.25 1536.84 1536.46 1536.08 1535.69 1535.25 1534.90 1534.48 1534.11 1533.73 1533.29 1532.90 1532.55 1532.14 1531.76 1531.32 1530.95 1530.56 1530.13
1520.04 1520.03 1520.06 1520.05 1520.09 1520.10 1520.12 1520.13 1520.15 1520.11 1520.13 1520.17 1520.19 1520.21 1520.23 1520.24 1520.25 1520.27 1520.30 1520.33 1520.38 1520.37 1520.43 1520.45 1520.46 1520.51 1520.54 1520.59 1520.57 1520.64 1520.67 1520.70 1520.77 1520.78 1520.84 1520.89 1520.94 1520.94 1521.01 1521.03 1521.11 1521.11 1521.18 1521.26 1521.26 1521.32 1521.39 1521.42 1521.51 1521.52 1521.58 1521.62 1521.68 1521.70 1521.78 1521.82 1521.85 1521.90 1521.93 1522.00 1522.03 1522.09 1522.14 1522.18 1522.20 1522.26 1522.30 1522.34 1522.34 1522.37 1522.42 1522.48 1522.49 1522.55 1522.58 1522.60 1522.59 1522.65 1522.68 1522.71 1522.68 1522.73 1522.73 1522.77 1522.78 1522.82 1522.79 1522.81 1522.86 1522.88 1522.86 1522.91 1522.91 1522.92 1523.17 1523.66 1524.11 1524.53 1524.98 1525.44 1525.94 1526.35 1526.81 1527.25 1527.71 1528.17 1528.59 1529.05 1529.53 1529.97 1530.44 1530.87 1531.36 1531.80 1532.29 1532.76 1533.23 1533.69 1534.14 1534.61 1535.10 1535.54 1536.01 1536.47 1536.94 1537.40 1537.92 1538.38 1538.89 1539.32 1539.80 1540.28 1540.77 1550.00 1549.38 1539.58 1539.20 1538.77 1538.41 1538.04 1537.63 1537.24 1536.81 1536.42 1536.07 1535.68 1535.25 1534.87 1534.48 1534.11 1533.69 1533.34 1532.94 1532.52 1532.14 1531.76 1531.33 1530.94 1530.56 1530.19
1520.02 1520.04 1520.03 1520.05 1520.10 1520.12 1520.09 1520.10 1520.11 1520.15 1520.15 1520.19 1520.18 1520.21 1520.24 1520.22 1520.25 1520.30 1520.33 1520.36 1520.38 1520.36 1520.39 1520.42 1520.44 1520.50 1520.52 1520.54 1520.61 1520.62 1520.66 1520.70 1520.76 1520.81 1520.85 1520.86 1520.93 1520.97 1521.01 1521.04 1521.07 1521.13 1521.22 1521.22 1521.31 1521.35 1521.40 1521.46 1521.48 1521.55 1521.58 1521.64 1521.65 1521.70 1521.79 1521.80 1521.86 1521.89 1521.99 1522.03 1522.08 1522.12 1522.14 1522.17 1522.21 1522.26 1522.29 1522.35 1522.36 1522.43 1522.44 1522.45 1522.49 1522.51 1522.57 1522.60 1522.61 1522.66 1522.64 1522.69 1522.68 1522.72 1522.76 1522.78 1522.78 1522.82 1522.81 1522.84 1522.82 1522.87 1522.87 1522.89 1522.90 1522.89 1523.22 1523.66 1524.10 1524.52 1524.98 1525.47 1525.90 1526.34 1526.83 1527.23 1527.70 1528.15 1528.64 1529.06 1529.54 1529.96 1530.44 1530.87 1531.36 1531.83 1532.28 1532.74 1533.22 1533.67 1534.10 1534.60 1535.08 1535.54 1536.00 1536.50 1536.93 1537.44 1537.89 1538.36 1538.83 1539.29 1539.80 1540.25 1540.57 1540.35 1539.98 1539.57 1539.17 1538.76 1538.41 1538.01 1537.63 1537.25 1536.82 1536.42 1536.03 1535.64 1535.29 1534.86 1534.48 1534.10 1533.68 1533.32 1532.93 1532.50 1532.11 1531.74 1531.37 1530.95 1530.54 1530.14
1520.01 1520.03 1520.03 1520.08 1520.09 1520.10 1520.08 1520.12 1520.12 1520.13 1520.17 1520.17 1520.16 1520.18 1520.25 1520.27 1520.27 1520.30 1520.32 1520.32 1520.36 1520.38 1520.39 1520.41 1520.49 1520.50 1520.54 1520.55 1520.58 1520.61 1520.67 1520.73 1520.77 1520.79 1520.85 1520.87 1520.93 1520.96 1521.00 1521.03 1521.10 1521.13 1521.21 1521.25 1521.30 1521.33 1521.36 1521.40 1521.46 1521.51 1521.58 1521.60 1521.65 1521.70 1521.77 1521.83 1521.89 1521.94 1521.93 1522.01 1522.05 1522.10 1522.11 1522.16 1522.24 1522.27 1522.28 1522.34 1522.39 1522.41 1522.42 1522.47 1522.53 1522.56 1522.57 1522.59 1522.59 1522.66 1522.65 1522.71 1522.71 1522.75 1522.74 1522.76 1522.77 1522.81 1522.82 1522.84 1522.83 1522.89 1522.86 1522.87 1522.87 1522.91 1523.16 1523.65 1524.07 1524.56 1524.99 1525.44 1525.91 1526.36 1526.77 1527.24 1527.67 1528.12 1528.62 1529.07 1529.50 1529.99 1530.42 1530.88 1531.36 1531.81 1532.22 1532.72 1533.14 1533.62 1534.08 1534.58 1535.00 1535.52 1535.93 1536.40 1536.91 1537.35 1537.81 1538.28 1538.76 1539.17 1539.61 1539.95 1540.11 1540.04 1539.78 1539.44 1539.05 1538.73 1538.31 1537.97 1537.56 1537.20 1536.80 1536.41 1536.03 1535.63 1535.23 1534.87 1534.43 1534.10 1533.67 1533.30 1532.87 1532.48 1532.10 1531.70 1531.34 1530.91 1530.55 1530.15
1520.04 1520.02 1520.03 1520.07 1520.05 1520.09 1520.12 1520.13 1520.10 1520.17 1520.16 1520.15 1520.22 1520.23 1520.24 1520.24 1520.29 1520.26 1520.32 1520.33 1520.37 1520.39 1520.43 1520.44 1520.45 1520.53 1520.51 1520.58 1520.59 1520.66 1520.67 1520.71 1520.77 1520.80 1520.84 1520.87 1520.92 1520.95 1521.03 1521.03 1521.09 1521.12 1521.17 1521.21 1521.28 1521.31 1521.38 1521.40 1521.50 1521.50 1521.56 1521.60 1521.68 1521.72 1521.79 1521.80 1521.86 1521.91 1521.96 1522.00 1522.08 1522.11 1522.16 1522.15 1522.20 1522.27 1522.27 1522.35 1522.36 1522.42 1522.43 1522.47 1522.50 1522.51 1522.56 1522.60 1522.59 1522.67 1522.64 1522.70 1522.72 1522.73 1522.74 1522.75 1522.77 1522.81 1522.81 1522.82 1522.86 1522.83 1522.87 1522.86 1522.88 1522.88 1523.17 1523.62 1524.06 1524.53 1524.98 1525.41 1525.85 1526.33 1526.74 1527.24 1527.68 1528.12 1528.55 1528.99 1529.49 1529.93 1530.39 1530.83 1531.30 1531.75 1532.21 1532.66 1533.13 1533.57 1534.01 1534.51 1534.93 1535.40 1535.90 1536.35 1536.78 1537.23 1537.66 1538.09 1538.56 1538.95 1539.31 1539.56 1539.66 1539.61 1539.45 1539.20 1538.87 1538.51 1538.21 1537.84 1537.46 1537.10 1536.68 1536.31 1535.94 1535.57 1535.16 1534.79 1534.41 1534.04 1533.61 1533.23 1532.85 1532.44 1532.09 1531.67 1531.30 1530.90 1530.49 1530.09
1520.01 1520.07 1520.07 1520.05 1520.10 1520.08 1520.09 1520.12 1520.10 1520.15 1520.15 1520.20 1520.16 1520.23 1520.22 1520.25 1520.24 1520.26 1520.34 1520.35 1520.36 1520.35 1520.40 1520.42 1520.50 1520.52 1520.52 1520.59 1520.61 1520.62 1520.67 1520.73 1520.72 1520.78 1520.85 1520.87 1520.90 1520.95 1521.03 1521.03 1521.10 1521.16 1521.19 1521.22 1521.28 1521.31 1521.35 1521.43 1521.50 1521.51 1521.60 1521.66 1521.68 1521.74 1521.78 1521.80 1521.87 1521.94 1521.96 1522.00 1522.03 1522.10 1522.16 1522.20 1522.22 1522.23 1522.29 1522.35 1522.38 1522.38 1522.44 1522.49 1522.48 1522.56 1531.47 1531.39 1522.60 1522.66 1522.66 1522.66 1522.73 1522.71 1522.78 1522.80 1522.77 1522.79 1522.84 1522.83 1522.86 1522.84 1522.88 1522.87 1522.91 1522.90 1523.12 1523.57 1524.02 1524.47 1524.92 1525.39 1525.79 1526.28 1526.71 1527.15 1527.59 1528.05 1528.54 1528.99 1529.43 1529.89 1530.33 1530.77 1531.25 1531.70 1532.10 1532.61 1533.03 1533.50 1533.96 1534.41 1534.85 1535.28 1535.72 1536.19 1536.63 1537.07 1537.48 1537.90 1538.30 1538.61 1538.90 1539.12 1539.23 1539.23 1539.11 1538.85 1538.63 1538.32 1538.01 1537.68 1537.28 1536.97 1536.57 1536.19 1535.83 1535.45 1535.10 1534.69 1534.30 1533.92 1533.58 1533.20 1532.79 1532.38 1532.01 1531.60 1531.26 1530.83 1530.44 1530.08
1520.03 1520.03 1520.08 1520.10 1520.08 1520.10 1520.08 1520.11 1520.11 1520.16 1520.19 1520.19 1520.20 1520.18 1520.24 1520.24 1520.26 1520.30 1520.30 1520.36 1520.34 1520.40 1520.42 1520.44 1520.47 1520.48 1520.53 1520.56 1520.58 1520.61 1520.67 1520.72 1520.74 1520.81 1520.84 1520.89 1520.93 1520.96 1521.02 1521.04 1521.08 1521.13 1521.20 1521.22 1521.26 1521.35 1521.38 1521.42 1521.50 1521.55 1521.56 1521.62 1521.69 1521.74 1521.75 1521.81 1521.87 1521.88 1521.98 1521.99 1522.04 1522.08 1522.12 1522.19 1522.23 1522.26 1522.28 1522.36 1522.35 1522.41 1522.46 1522.47 1522.49 1531.47 1533.14 1533.48 1531.34 1522.65 1522.67 1522.66 1522.68 1522.75 1522.73 1522.74 1522.76 1522.77 1522.83 1522.81 1522.87 1522.87 1522.89 1522.87 1522.92 1522.88 1523.09 1523.50 1524.01 1524.44 1524.88 1525.34 1525.78 1526.22 1526.65 1527.09 1527.56 1527.99 1528.43 1528.88 1529.33 1529.81 1530.27 1530.69 1531.12 1531.59 1532.01 1532.50 1532.92 1533.41 1533.82 1534.30 1534.70 1535.14 1535.58 1536.02 1536.43 1536.82 1537.22 1537.61 1537.96 1538.30 1538.54 1538.72 1538.80 1538.77 1538.70 1538.53 1538.33 1538.02 1537.76 1537.44 1537.09 1536.77 1536.43 1536.08 1535.72 1535.35 1534.96 1534.58 1534.20 1533.84 1533.48 1533.07 1532.68 1532.33 1531.95 1531.53 1531.18 1530.76 1530.37 1530.00
1520.05 1520.03 1520.05 1520.09 1520.09 1520.09 1520.13 1520.12 1520.11 1520.18 1520.18 1520.17 1520.18 1520.21 1520.26 1520.27 1520.25 1520.32 1520.34 1520.33 1520.36 1520.37 1520.43 1520.43 1520.50 1520.50 1520.54 1520.56 1520.62 1520.67 1520.67 1520.74 1520.78 1520.82 1520.82 1520.90 1520.93 1520.94 1520.99 1521.05 1521.07 1521.16 1521.18 1521.23 1521.27 1521.35 1521.38 1521.44 1521.47 1521.53 1521.59 1521.62 1521.68 1521.73 1521.75 1521.81 1521.86 1521.92 1521.95 1521.99 1522.06 1522.11 1522.12 1522.14 1522.21 1522.24 1522.31 1522.34 1522.38 1522.38 1522.45 1522.43 1522.49 1531.18 1533.32 1533.24 1531.22 1522.62 1522.67 1522.66 1522.67 1522.70 1522.77 1522.75 1522.76 1522.78 1522.80 1522.84 1522.81 1522.83 1522.88 1522.88 1522.91 1522.91 1523.02 1523.48 1523.93 1524.34 1524.83 1525.28 1525.71 1526.14 1526.60 1527.03 1527.46 1527.92 1528.35 1528.79 1529.24 1529.70 1530.15 1530.60 1531.02 1531.49 1531.95 1532.35 1532.81 1533.27 1533.67 1534.12 1534.52 1534.97 1535.42 1535.83 1536.20 1536.62 1537.00 1537.33 1537.62 1537.91 1538.12 1538.26 1538.39 1538.39 1538.29 1538.19 1537.94 1537.73 1537.45 1537.20 1536.85 1536.55 1536.23 1535.89 1535.56 1535.19 1534.81 1534.48 1534.10 1533.69 1533.33 1532.96 1532.62 1532.19 1531.85 1531.43 1531.10 1530.71 1530.32 1529.91
1520.04 1520.05 1520.04 1520.06 1520.06 1520.10 1520.11 1520.10 1520.12 1520.18 1520.19 1520.20 1520.21 1520.21 1520.23 1520.23 1520.29 1520.31 1520.32 1520.37 1520.39 1520.41 1520.40 1520.45 1520.51 1520.52 1520.55 1520.59 1520.63 1520.67 1520.71 1520.70 1520.76 1520.81 1520.83 1520.87 1520.96 1520.96 1521.00 1521.03 1521.10 1521.12 1521.20 1521.25 1521.30 1521.35 1521.38 1521.41 1521.48 1521.53 1521.60 1521.64 1521.66 1521.70 1521.80 1521.84 1521.83 1521.88 1521.94 1521.97 1522.03 1522.06 1522.10 1522.14 1522.21 1522.26 1522.31 1522.33 1522.36 1522.39 1522.45 1522.47 1522.50 1522.52 1531.24 1531.35 1522.63 1522.62 1522.67 1522.69 1522.71 1522.72 1522.73 1522.73 1522.75 1522.77 1522.80 1522.80 1522.81 1522.87 1522.87 1522.86 1522.87 1522.92 1522.97 1523.41 1523.82 1524.31 1524.75 1525.16 1525.64 1526.08 1526.49 1526.96 1527.40 1527.84 1528.26 1528.72 1529.17 1529.60 1530.02 1530.49 1530.91 1531.36 1531.81 1532.23 1532.67 1533.11 1533.51 1533.97 1534.39 1534.75 1535.17 1535.58 1535.96 1536.34 1536.66 1536.98 1537.30 1537.51 1537.70 1537.87 1537.90 1537.93 1537.87 1537.75 1537.59 1537.43 1537.15 1536.88 1536.63 1536.33 1535.98 1535.65 1535.34 1535.00 1534.64 1534.30 1533.92 1533.56 1533.20 1532.82 1532.46 1532.09 1531.72 1531.36 1530.97 1530.56 1530.21 1529.82
1520.05 1520.05 1520.07 1520.05 1520.09 1520.08 1520.11 1520.14 1520.12 1520.18 1520.17 1520.19 1520.24 1520.24 1520.23 1520.24 1520.31 1520.33 1520.36 1520.35 1520.35 1520.38 1520.44 1520.48 1520.50 1520.53 1520.56 1520.61 1520.65 1520.68 1520.70 1520.72 1520.80 1520.84 1520.87 1520.88 1520.96 1520.98 1521.02 1521.05 1521.12 1521.17 1521.19 1521.25 1521.32 1521.36 1521.36 1521.42 1521.49 1521.53 1521.60 1521.61 1521.67 1521.71 1521.76 1521.81 1521.85 1521.92 1521.96 1521.99 1522.03 1522.06 1522.13 1522.16 1522.19 1522.21 1522.26 1522.31 1522.35 1522.39 1522.44 1522.43 1522.50 1522.54 1522.56 1522.53 1522.62 1522.64 1522.67 1522.65 1522.71 1522.70 1522.73 1522.75 1522.77 1522.79 1522.81 1522.82 1522.85 1522.86 1522.85 1522.86 1522.89 1522.88 1522.91 1523.30 1523.73 -9999 -9999 1525.11 1525.53 1525.96 1526.42 1526.83 1527.31 1527.75 1528.19 1528.63 1529.04 1529.46 1529.90 1530.32 1530.80 1531.24 1531.64 1532.07 1532.48 1532.92 1533.34 1533.72 1534.15 1534.54 1534.95 1535.33 1535.67 1536.02 1536.34 1536.65 1536.91 1537.09 1537.28 1537.40 1537.48 1537.53 1537.44 1537.40 1537.20 1537.04 1536.82 1536.62 1536.34 1536.02 1535.73 1535.43 1535.09 1534.81 1534.44 1534.08 1533.75 1533.41 1533.03 1532.67 1532.31 1531.93 1531.56 1531.20 1530.83 1530.48 1530.09 1529.68
1520.02 1520.08 1520.05 1520.07 1520.11 1520.09 1520.12 1520.15 1520.14 1520.14 1520.15 1520.19 1520.23 1520.23 1520.28 1520.28 1520.32 1520.29 1520.35 1520.39 1520.37 1520.39 1520.47 1520.50 1520.49 1520.56 1520.55 1520.57 1520.63 1520.69 1520.73 1520.75 1520.80 1520.80 1520.87 1520.92 1520.91 1520.98 1521.03 1521.04 1521.12 1521.16 1521.22 1521.26 1521.29 1521.35 1521.37 1521.45 1521.46 1521.55 1521.55 1521.59 1521.68 1521.70 1521.79 1521.82 1521.84 1521.90 1521.93 1521.96 1522.01 1522.05 1522.09 1522.12 1522.21 1522.23 1522.25 1522.28 1522.33 1522.39 1522.40 1522.44 1522.44 1522.49 1522.55 1522.58 1522.56 1522.58 1522.65 1522.64 1522.67 1522.69 1522.75 1522.72 1522.78 1522.79 1522.79 1522.79 1522.83 1522.86 1522.84 1522.86 1522.86 1522.89 1522.94 1523.22 -9999 -9999 -9999 -9999 1525.44 1525.84 1526.28 1526.71 1527.15 1527.62 1528.07 1528.50 1528.91 1529.36 1529.79 1530.22 1530.61 1531.05 1531.47 1531.86 1532.29 1532.71 1533.12 1533.50 1533.92 1534.29 1534.67 1535.04 1535.36 1535.72 1536.02 1536.27 1536.51 1536.71 1536.90 1536.99 1537.05 1537.06 1537.05 1536.98 1536.81 1536.67 1536.47 1536.28 1536.01 1535.78 1535.48 1535.15 1534.85 1534.57 1534.22 1533.87 1533.56 1533.23 1532.85 1532.53 1532.16 1531.81 1531.42 1531.04 1530.68 1530.31 1529.93 1529.59
1520.01 1520.07 1520.06 1520.11 1520.11 1520.09 1520.15 1520.14 1520.14 1520.16 1520.20 1520.19 1520.22 1520.22 1520.24 1520.30 1520.32 1520.36 1520.35 1520.40 1520.42 1520.40 1520.47 1520.48 1520.49 1520.58 1520.55 1520.63 1520.62 1527.78 1528.55 1528.65 1527.59 1520.83 1520.85 1520.92 1520.94 1521.01 1521.06 1521.06 1521.10 1521.16 1521.23 1521.24 1521.29 1521.34 1521.41 1521.41 1521.48 1521.51 1521.59 1521.64 1521.64 1521.70 1521.77 1521.78 1521.85 1521.88 1521.92 1521.98 1522.01 1522.08 1522.08 1522.16 1522.16 1522.22 1522.23 1522.26 1522.30 1522.37 1522.39 1522.45 1522.46 1522.47 1522.50 1522.56 1522.58 1522.57 1522.60 1522.64 1522.69 1522.72 1522.73 1522.74 1522.73 1522.78 1522.78 1522.83 1522.82 1522.86 1522.87 1522.88 1522.87 1522.87 1522.93 1523.12 -9999 -9999 -9999 -9999 1525.30 1525.76 1526.18 1526.61 1527.07 1527.46 1527.89 1528.34 1528.74 1529.22 1529.63 1530.03 1530.48 1530.87 1531.30 1531.70 1532.10 1532.51 1532.91 1533.29 1533.66 1534.01 1534.38 1534.72 1535.06 1535.35 1535.66 1535.91 1536.12 1536.32 1536.45 1536.55 1536.65 1536.68 1536.64 1536.55 1536.46 1536.29 1536.13 1535.89 1535.71 1535.43 1535.16 1534.88 1534.60 1534.30 1534.01 1533.67 1533.33 1533.02 1532.65 1532.32 1531.95 1531.61 1531.27 1530.91 1530.55 1530.14 1529.79 1529.41
1520.02 1520.07 1520.08 1520.07 1520.12 1520.14 1520.12 1520.12 1520.15 1520.20 1520.17 1520.20 1520.21 1520.26 1520.25 1520.32 1520.34 1520.36 1520.36 1520.42 1520.43 1520.45 1520.45 1520.49 1520.55 1520.55 1520.57 1520.62 1520.68 1528.69 1529.76 1529.54 1528.93 1520.84 1520.87 1520.92 1520.94 1520.98 1521.06 1521.09 1521.10 1521.18 1521.19 1521.25 1521.29 1521.36 1521.37 1521.44 1521.47 1521.50 1521.60 1521.61 1521.69 1521.72 1521.76 1521.79 1521.87 1521.90 1521.90 1521.96 1522.03 1522.02 1522.07 1522.15 1522.18 1522.19 1522.23 1522.31 1522.34 1522.33 1522.39 1522.41 1522.46 1522.50 1522.53 1522.55 1522.55 1522.59 1522.63 1522.62 1522.64 1522.70 1522.68 1522.73 1522.76 1522.76 1522.78 1522.82 1522.81 1522.82 1522.82 1522.88 1522.87 1522.88 1522.93 1522.99 1523.47 -9999 -9999 1524.73 1525.19 1525.63 1526.02 1526.49 1526.89 1527.32 1527.73 1528.19 1528.61 1529.02 1529.42 1529.85 1530.25 1530.66 1531.11 1531.46 1531.89 1532.28 1532.64 1533.00 1533.42 1533.74 1534.10 1534.39 1534.72 1535.02 1535.26 1535.51 1535.75 1535.92 1536.06 1536.14 1536.23 1536.21 1536.20 1536.11 1536.04 1535.90 1535.73 1535.57 1535.34 1535.14 1534.90 1534.62 1534.30 1534.00 1533.71 1533.41 1533.08 1532.80 1532.42 1532.10 1531.79 1531.40 1531.07 1530.68 1530.32 1530.00 1529.65 1529.25
1520.04 1520.03 1520.06 1520.09 1520.10 1520.11 1520.15 1520.18 1520.18 1520.17 1520.18 1520.24 1520.26 1520.28 1520.27 1520.30 1520.34 1520.35 1520.38 1520.39 1520.41 1520.44 1520.47 1520.51 1520.57 1520.59 1520.62 1520.65 1520.68 1528.49 1529.58 1529.81 1528.77 1520.85 1520.89 1520.94 1520.96 1521.02 1521.07 1521.09 1521.15 1521.19 1521.24 1521.25 1521.29 1521.36 1521.41 1521.42 1521.46 1521.55 1521.55 1521.63 1521.64 1521.72 1521.74 1521.77 1521.83 1521.88 1521.89 1521.96 1522.03 1522.01 1522.08 1522.13 1522.14 1522.20 1522.24 1522.25 1522.30 1522.30 1522.38 1522.38 1522.40 1522.44 1522.48 1522.52 1522.54 1522.56 1522.59 1522.65 1522.67 1522.64 1522.70 1522.72 1522.75 1522.76 1522.77 1522.80 1522.80 1522.85 1522.87 1522.87 1522.86 1522.90 1522.90 1522.93 1523.33 1523.75 1524.18 1524.63 1525.04 1525.49 1525.87 1526.31 1526.74 1527.16 1527.57 1528.00 1528.43 1528.83 1529.24 1529.65 1530.09 1530.49 1530.88 1531.25 1531.64 1532.00 1532.42 1532.75 1533.11 1533.45 1533.75 1534.09 1534.39 1534.68 1534.91 1535.14 1535.32 1535.50 1535.65 1535.71 1535.75 1535.78 1535.75 1535.73 1535.62 1535.49 1535.39 1535.19 1534.99 1534.76 1534.54 1534.32 1534.01 1533.75 1533.48 1533.18 1532.84 1532.56 1532.20 1531.88 1531.52 1531.22 1530.85 1530.51 1530.15 1529.80 1529.46 1529.08
1520.01 1520.07 1520.05 1520.08 1520.08 1520.14 1520.13 1520.15 1520.17 1520.18 1520.23 1520.24 1520.26 1520.26 1520.31 1520.30 1520.35 1520.39 1520.38 1520.40 1520.46 1520.48 1520.52 1520.51 1520.55 1520.62 1520.61 1520.64 1520.71 1527.65 1528.88 1528.91 1527.87 1520.89 1520.89 1520.95 1520.96 1521.00 1521.06 1521.10 1521.15 1521.16 1521.21 1521.29 1521.30 1521.34 1521.38 1521.46 1521.49 1521.55 1521.58 1521.64 1521.64 1521.71 1521.72 1521.76 1521.84 1521.87 1521.91 1521.97 1522.01 1522.03 1522.06 1522.10 1522.16 1522.15 1522.20 1522.22 1522.29 1522.34 1522.34 1522.38 1522.41 1522.46 1522.46 1522.52 1522.51 1522.55 1522.60 1522.58 1522.62 1522.68 1522.68 1522.73 1522.71 1522.74 1522.78 1522.80 1522.78 1522.80 1522.81 1522.82 1522.84 1522.88 1522.90 1522.93 1523.15 1523.62 1524.05 1524.47 1524.90 1525.30 1525.75 1526.17 1526.57 1527.02 1527.39 1527.86 1528.24 1528.63 1529.05 1529.46 1529.84 1530.22 1530.66 1531.00 1531.41 1531.76 1532.15 1532.50 1532.84 1533.16 1533.45 1533.78 1534.02 1534.26 1534.56 1534.72 1534.94 1535.10 1535.22 1535.31 1535.33 1535.37 1535.35 1535.32 1535.21 1535.13 1535.00 1534.80 1534.64 1534.42 1534.23 1533.95 1533.73 1533.45 1533.20 1532.88 1532.56 1532.29 1531.99 1531.66 1531.30 1530.98 1530.63 1530.27 1529.94 1529.62 1529.25 1528.90
1520.01 1520.06 1520.09 1520.07 1520.13 1520.16 1520.15 1520.16 1520.17 1520.21 1520.22 1520.25 1520.29 1520.27 1520.31 1520.34 1520.36 1520.38 1520.39 1520.42 1520.48 1520.50 1520.54 1520.56 1520.57 1520.62 1520.67 1520.70 1520.67 1520.75 1520.76 1520.79 1520.85 1520.87 1520.93 1520.96 1521.00 1521.03 1521.08 1521.11 1521.13 1521.21 1521.26 1521.27 1521.31 1521.37 1521.42 1521.46 1521.51 1521.53 1521.58 1521.63 1521.63 1521.67 1521.71 1521.75 1521.84 1521.85 1521.90 1521.93 1521.96 1522.02 1522.06 1522.10 1522.13 1522.15 1522.18 1522.21 1522.30 1522.28 1522.34 1522.33 1522.42 1522.41 1522.44 1522.50 1522.53 1522.56 1522.58 1522.60 1522.63 1522.64 1522.64 1522.70 1522.69 1522.75 1522.75 1526.51 1526.49 1522.81 1522.82 1522.84 1522.84 1522.90 1522.91 1522.92 1523.05 1523.47 1523.89 1524.27 1524.72 1525.15 1525.56 1525.99 1526.39 1526.84 1527.25 1527.62 1528.04 1528.43 1528.86 1529.27 1529.64 1530.01 1530.41 1530.76 1531.16 1531.51 1531.83 1532.18 1532.53 1532.82 1533.09 1533.41 1533.64 1533.89 1534.17 1534.33 1534.51 1534.69 1534.80 1534.86 1534.94 1534.92 1534.90 1534.90 1534.82 1534.73 1534.59 1534.43 1534.27 1534.11 1533.84 1533.66 1533.39 1533.14 1532.87 1532.62 1532.32 1532.00 1531.67 1531.37 1531.09 1530.75 1530.42 1530.09 1529.75 1529.36 1529.04 1528.66
1520.01 1520.03 1520.05 1520.11 1520.09 1520.14 1520.17 1520.16 1520.22 1520.22 1520.24 1520.24 1520.25 1520.32 1520.35 1520.34 1520.38 1520.39 1520.40 1520.48 1520.49 1520.51 1520.52 1520.57 1520.58 1520.63 1520.65 1520.68 1520.74 1520.73 1520.77 1520.84 1520.88 1520.88 1520.93 1520.94 1521.02 1521.01 1521.10 1521.12 1521.14 1521.18 1521.24 1521.29 1521.32 1521.35 1521.43 1521.44 1521.51 1521.50 1521.54 1521.63 1521.62 1521.70 1521.71 1521.78 1521.80 1521.86 1521.91 1521.93 1521.97 1522.02 1522.04 1522.06 1522.11 1522.12 1522.18 1522.23 1522.28 1522.28 1522.34 1522.35 1522.37 1522.39 1522.44 1522.45 1522.50 1522.54 1522.58 1522.60 1522.58 1522.65 1522.64 1522.65 1522.69 1522.69 1522.76 1526.82 1526.72 1522.80 1522.84 1522.84 1522.87 1522.90 1522.92 1522.94 1522.92 1523.26 1523.70 1524.15 1524.55 1524.98 1525.37 1525.81 1526.20 1526.65 1527.04 1527.42 1527.81 1528.25 1528.65 1529.00 1529.40 1529.75 1530.14 1530.48 1530.88 1531.22 1531.54 1531.85 1532.17 1532.48 1532.78 1533.07 1533.32 1533.54 1533.76 1533.96 1534.13 1534.28 1534.37 1534.46 1534.52 1534.53 1534.54 1534.45 1534.38 1534.29 1534.23 1534.05 1533.89 1533.72 1533.50 1533.27 1533.07 1532.82 1532.57 1532.30 1531.99 1531.70 1531.44 1531.13 1530.80 1530.50 1530.16 1529.80 1529.50 1529.18 1528.82 1528.45
1520.01 1520.09 1520.07 1520.08 1520.13 1520.16 1520.18 1520.20 1520.23 1520.25 1520.26 1521.85 1521.82 1521.80 1521.86 1521.87 1521.96 1522.00 1522.04 1520.49 1520.50 1520.54 1520.55 1520.56 1520.59 1520.63 1520.67 1520.69 1520.76 1520.80 1520.79 1520.82 1520.87 1520.93 1520.97 1520.96 1521.01 1521.05 1521.11 1521.12 1521.15 1521.21 1521.22 1521.28 1521.35 1521.35 1521.41 1521.47 1521.50 1521.50 1521.54 1521.60 1521.61 1521.69 1521.72 1521.76 1521.77 1521.82 1521.87 1521.90 1521.93 1522.01 1522.03 1522.07 1522.12 1522.15 1522.14 1522.21 1522.26 1522.24 1522.28 1522.34 1522.35 1522.39 1522.41 1522.44 1522.47 1522.50 1522.54 1522.54 1522.56 1522.60 1522.66 1522.66 1522.67 1522.69 1522.73 1522.75 1522.79 1522.79 1522.82 1522.84 1522.83 1522.87 1522.89 1522.90 1522.93 1523.11 1523.54 1523.98 1524.35 1524.81 1525.20 1525.59 1525.99 1526.42 1526.81 1527.22 1527.63 1528.01 1528.36 1528.76 1529.15 1529.54 1529.86 1530.26 1530.55 1530.93 1531.23 1531.59 1531.89 1532.17 1532.42 1532.68 1532.95 1533.19 1533.39 1533.54 1533.70 1533.86 1533.96 1533.99 1534.09 1534.08 1534.11 1534.03 1533.99 1533.93 1533.79 1533.69 1533.51 1533.36 1533.15 1532.96 1532.70 1532.51 1532.27 1532.00 1531.70 1531.43 1531.16 1530.83 1530.52 1530.20 1529.90 1529.61 1529.26 1528.91 1528.55 1528.22
1520.02 1520.05 1520.06 1520.11 1520.12 1520.16 1520.19 1520.19 1520.24 1520.24 1520.27 1521.82 1521.85 1521.88 1521.91 1521.95 1522.00 1521.93 1521.99 1520.49 1520.51 1520.57 1520.58 1520.58 1520.65 1520.69 1520.68 1520.73 1520.74 1520.76 1520.83 1520.87 1520.88 1520.92 1520.97 1521.02 1521.03 1521.08 1521.08 1521.11 1521.18 1521.20 1521.24 1521.27 1521.33 1521.37 1521.40 1521.42 1521.49 1521.51 1521.56 1521.58 1521.63 1521.65 1521.70 1521.77 1521.76 1521.82 1521.85 1521.92 1521.97 1521.96 1522.02 1522.05 1522.07 1522.09 1522.18 1522.19 1522.24 1522.23 1522.26 1522.33 1522.36 1522.35 1522.41 1522.45 1522.43 1522.46 1522.52 1522.52 1522.55 1522.59 1522.63 1522.63 1522.64 1522.67 1522.70 1522.76 1522.74 1522.75 1522.80 1522.83 1522.88 1522.88 1522.90 1522.93 1522.92 1522.93 1523.34 1523.76 1524.18 1524.56 1525.02 1525.40 1525.79 1526.22 1526.63 1527.00 1527.40 1527.74 1528.13 1528.54 1528.86 1529.27 1529.60 1529.96 1530.31 1530.64 1530.96 1531.26 1531.54 1531.80 1532.10 1532.31 1532.58 1532.80 1532.99 1533.12 1533.28 1533.43 1533.52 1533.62 1533.65 1533.68 1533.67 1533.61 1533.56 1533.52 1533.40 1533.29 1533.16 1532.99 1532.80 1532.59 1532.37 1532.13 1531.89 1531.68 1531.39 1531.09 1530.81 1530.53 1530.27 1529.92 1529.64 1529.29 1529.00 1528.67 1528.30 1527.99
1520.06 1520.08 1520.07 1520.08 1520.13 1520.18 1520.19 1520.22 1520.22 1520.23 1520.28 1521.82 1521.86 1521.88 1521.92 1521.96 1521.99 1522.06 1522.05 1520.53 1520.51 1520.59 1520.61 1520.60 1520.66 1520.69 1520.73 1520.74 1520.77 1520.79 1520.85 1520.89 1520.91 1520.92 1520.95 1520.99 1521.05 1521.06 1521.09 1521.17 1521.22 1521.25 1521.25 1521.31 1521.34 1521.38 1521.40 1521.47 1521.49 1521.55 1521.53 1521.62 1521.66 1521.64 1521.68 1521.76 1521.79 1532.83 1533.96 1534.22 1533.04 1521.98 1521.99 1522.00 1522.04 1522.12 1522.10 1522.14 1522.19 1522.24 1522.24 1522.28 1522.35 1522.36 1522.36 1522.41 1522.46 1522.47 1522.51 1522.52 1522.53 1522.60 1522.57 1522.61 1522.64 1522.69 1522.68 1522.71 1522.76 1522.74 1522.77 1522.83 1522.87 1522.87 1522.87 1522.91 1522.93 1522.95 1523.17 1523.54 1523.98 1524.39 1524.77 1525.19 1525.56 1525.97 1526.34 1526.74 1527.12 1527.52 1527.88 1528.23 1528.61 1528.97 1529.30 1529.65 1529.99 1530.32 1530.62 1530.90 1531.18 1531.46 1531.72 1531.99 1532.18 1532.40 1532.57 1532.72 1532.89 1533.00 1533.09 1533.20 1533.24 1533.22 1533.26 1533.22 1533.18 1533.11 1533.00 1532.90 1532.71 1532.56 1532.42 1532.19 1532.04 1531.77 1531.57 1531.33 1531.05 1530.82 1530.56 1530.27 1529.98 1529.68 1529.35 1529.06 1528.75 1528.38 1528.09 1527.75
1520.06 1520.04 1520.10 1520.12 1520.16 1520.17 1520.16 1520.21 1520.21 1520.24 1520.31 1521.85 1521.89 1521.98 1521.98 1522.02 1521.94 1522.01 1522.02 1520.52 1520.56 1520.58 1520.60 1520.64 1520.65 1520.73 1520.75 1520.74 1520.81 1520.85 1520.87 1520.87 1520.94 1520.98 1520.99 1521.00 1521.08 1521.09 1521.13 1521.16 1521.22 1521.22 1521.26 1521.33 1521.35 1521.38 1521.42 1521.43 1521.46 1521.52 1521.57 1521.59 1521.62 1521.66 1521.67 1521.73 1532.79 1535.04 1536.46 1536.53 1535.52 1532.70 1521.96 1521.99 1522.05 1522.07 1522.12 1522.13 1522.15 1522.23 1522.25 1522.30 1522.32 1522.32 1522.36 1522.37 1522.41 1522.44 1522.48 1522.49 1522.52 1522.57 1522.59 1522.64 1522.64 1522.64 1522.71 1522.74 1522.72 1522.79 1522.81 1522.84 1522.85 1522.83 1522.86 1522.92 1522.94 1522.93 1522.99 1523.36 1523.74 1524.18 1524.54 1524.98 1525.35 1525.74 1526.13 1526.49 1526.88 1527.26 1527.62 1528.00 1528.32 1528.71 1529.04 1529.33 1529.68 1530.01 1530.27 1530.56 1530.87 1531.09 1531.34 1531.56 1531.78 1531.99 1532.16 1532.34 1532.48 1532.56 1532.69 1532.73 1532.82 1532.81 1532.84 1532.78 1532.73 1532.70 1532.58 1532.49 1532.36 1532.20 1532.01 1531.88 1531.65 1531.43 1531.21 1530.98 1530.73 1530.48 1530.21 1529.91 1529.68 1529.37 1529.05 1528.78 1528.45 1528.16 1527.84 1527.51
1520.05 1520.06 1520.08 1520.13 1520.16 1520.15 1520.22 1520.22 1520.24 1520.28 1520.30 1521.87 1521.92 1521.97 1522.03 1522.01 1522.02 1522.04 1522.10 1520.56 1520.58 1520.63 1520.65 1520.64 1520.68 1520.70 1520.76 1520.76 1520.80 1520.83 1520.87 1520.94 1520.92 1520.99 1521.03 1521.04 1521.09 1521.08 1521.16 1521.15 1521.20 1521.22 1521.29 1521.31 1521.35 1521.40 1521.39 1521.43 1521.49 1521.53 1521.56 1521.56 1521.65 1521.67 1521.67 1521.75 1533.86 1536.37 1537.65 1537.60 1536.42 1534.23 1521.98 1522.02 1522.03 1522.03 1522.06 1522.10 1522.16 1522.19 1522.21 1522.26 1522.28 1522.31 1522.34 1522.36 1522.40 1522.44 1522.46 1522.49 1522.51 1522.52 1522.57 1522.60 1522.59 1522.64 1522.64 1522.72 1522.71 1522.74 1522.75 1522.82 1522.81 1522.84 1522.88 1522.89 1522.93 1522.95 1522.98 1523.13 1523.53 1523.92 1524.33 1524.71 1525.14 1525.49 1525.87 1526.24 1526.64 1527.01 1527.33 1527.73 1528.04 1528.37 1528.74 1529.05 1529.38 1529.68 1529.93 1530.25 1530.52 1530.77 1530.99 1531.20 1531.40 1531.61 1531.78 1531.94 1532.07 1532.19 1532.25 1532.32 1532.36 1532.41 1532.38 1532.39 1532.34 1532.24 1532.15 1532.07 1531.94 1531.81 1531.68 1531.50 1531.27 1531.08 1530.86 1530.62 1530.39 1530.16 1529.90 1529.61 1529.33 1529.05 1528.75 1528.46 1528.19 1527.87 1527.54 1527.19
1520.07 1520.07 1520.08 1520.12 1520.16 1520.17 1520.23 1520.22 1520.23 1520.29 1520.33 1521.87 1521.95 1521.94 1521.98 1522.04 1522.09 1522.04 1522.12 1520.59 1520.61 1520.61 1520.65 1520.70 1520.73 1520.74 1520.78 1520.83 1520.81 1520.89 1520.87 1520.93 1520.94 1521.01 1521.00 1521.03 1521.07 1521.10 1521.18 1521.21 1521.20 1521.23 1521.31 1521.31 1521.37 1521.39 1521.44 1521.45 1521.51 1521.50 1521.57 1521.57 1521.61 1521.66 1521.71 1521.73 1534.04 1536.38 1537.80 1537.88 1536.53 1534.11 1521.92 1521.99 1522.04 1522.05 1522.05 1522.09 1522.12 1522.14 1522.21 1522.22 1522.26 1522.28 1522.31 1522.32 1522.35 1522.41 1522.43 1522.49 1522.48 1522.52 1522.58 1522.56 1522.61 1522.64 1522.66 1522.66 1522.72 1522.76 1522.77 1522.79 1522.84 1522.88 1522.87 1522.92 1522.92 1522.94 1522.97 1523.02 1523.32 1523.72 1524.10 1524.49 1524.89 1525.26 1525.65 1526.00 1526.37 1526.72 1527.07 1527.40 1527.75 1528.12 1528.39 1528.72 1529.05 1529.30 1529.59 1529.88 1530.17 1530.36 1530.60 1530.86 1531.01 1531.22 1531.40 1531.55 1531.63 1531.77 1531.85 1531.88 1531.94 1531.99 1531.99 1531.97 1531.90 1531.82 1531.74 1531.65 1531.53 1531.41 1531.24 1531.06 1530.90 1530.74 1530.53 1530.31 1530.05 1529.79 1529.58 1529.31 1529.01 1528.75 1528.47 1528.17 1527.89 1527.57 1527.26 1526.96
1520.02 1520.06 1520.08 1520.10 1520.15 1520.19 1520.21 1520.23 1520.29 1520.27 1520.31 1520.38 1520.36 1520.41 1520.43 1520.48 1520.52 1520.55 1520.56 1520.57 1520.63 1520.63 1520.68 1520.71 1520.71 1520.75 1520.83 1520.82 1520.85 1520.90 1520.92 1520.94 1520.99 1521.00 1521.05 1521.09 1521.08 1521.16 1521.18 1521.18 1521.22 1521.28 1521.26 1521.35 1521.34 1521.40 1521.45 1521.47 1521.51 1521.50 1521.53 1521.55 1521.64 1521.65 1521.70 1521.74 1532.53 1535.06 1536.48 1536.46 1535.11 1532.73 1521.94 1521.93 1522.01 1522.03 1522.06 1522.11 1522.10 1522.14 1522.18 1522.23 1522.23 1522.26 1522.28 1522.30 1522.34 1522.35 1522.41 1522.45 1522.47 1522.51 1522.53 1522.54 1522.58 1522.64 1522.62 1522.68 1522.70 1522.70 1522.76 1522.80 1522.81 1522.86 1522.88 1522.91 1522.95 1522.95 1522.97 1523.01 1523.09 1523.46 1523.83 1524.21 1524.62 1524.97 1525.37 1525.74 1526.09 1526.46 1526.81 1527.12 1527.48 1527.77 1528.13 1528.42 1528.71 1528.97 1529.27 1529.51 1529.80 1530.00 1530.24 1530.48 1530.65 1530.85 1530.99 1531.09 1531.27 1531.35 1531.43 1531.50 1531.55 1531.54 1531.52 1531.53 1531.51 1531.43 1531.33 1531.27 1531.17 1530.99 1530.85 1530.73 1530.53 1530.34 1530.16 1529.93 1529.71 1529.49 1529.22 1528.94 1528.70 1528.42 1528.13 1527.86 1527.54 1527.25 1526.96 1526.66
1520.06 1520.10 1520.10 1520.16 1520.15 1520.18 1520.19 1520.23 1520.28 1520.34 1520.35 1520.38 1520.37 1520.42 1520.48 1520.48 1520.52 1520.58 1520.58 1520.61 1520.65 1520.64 1520.68 1520.72 1520.77 1520.80 1520.83 1520.85 1520.90 1520.92 1520.92 1520.99 1521.00 1521.03 1521.07 1521.07 1521.10 1521.13 1521.17 1521.21 1521.23 1521.27 1521.30 1521.30 1521.35 1521.41 1521.45 1521.48 1521.49 1521.49 1521.53 1521.60 1521.60 1521.65 1521.64 1521.72 1521.70 1532.78 1533.95 1533.78 1532.69 1521.86 1521.90 1521.95 1521.98 1521.98 1522.03 1522.07 1522.11 1522.14 1522.17 1522.16 1522.24 1522.23 1522.28 1522.32 1522.31 1522.38 1522.38 1522.44 1522.42 1522.48 1522.53 1522.51 1522.55 1522.62 1522.64 1522.67 1522.68 1522.71 1522.77 1522.78 1522.79 1522.84 1522.84 1522.92 1522.92 1522.96 1522.97 1523.02 1523.06 1523.23 1523.61 1523.98 1524.38 1524.71 1525.08 1525.43 1525.78 1526.13 1526.52 1526.83 1527.12 1527.47 1527.78 1528.07 1528.37 1528.64 1528.89 1529.18 1529.39 1529.64 1529.88 1530.05 1530.27 1530.41 1530.59 1530.68 1530.83 1530.94 1531.02 1531.04 1531.11 1531.10 1531.11 1531.09 1531.04 1531.03 1530.91 1530.87 1530.76 1530.59 1530.46 1530.31 1530.15 1529.96 1529.79 1529.57 1529.34 1529.10 1528.87 1528.62 1528.37 1528.12 1527.82 1527.56 1527.27 1526.96 1526.63 1526.35
1520.03 1520.06 1520.10 1520.14 1520.19 1520.22 1520.23 1520.28 1520.30 1520.31 1520.38 1520.37 1520.42 1520.46 1520.45 1520.51 1520.56 1520.55 1520.60 1520.63 1520.66 1520.71 1520.70 1520.75 1520.77 1520.81 1520.85 1520.86 1520.90 1520.91 1520.95 1521.00 1521.00 1521.05 1521.05 1521.13 1521.15 1521.14 1521.17 1521.20 1521.27 1521.26 1521.29 1521.37 1521.35 1521.40 1521.45 1521.48 1521.48 1521.52 1521.57 1521.57 1521.62 1521.63 1521.67 1521.66 1521.74 1521.72 1521.78 1521.78 1521.86 1521.84 1521.86 1521.94 1521.93 1521.97 1521.99 1522.06 1522.10 1522.10 1522.13 1522.13 1522.16 1522.21 1522.25 1522.28 1522.30 1522.36 1522.35 1522.43 1522.42 1522.49 1522.50 1522.53 1522.56 1522.61 1522.59 1522.65 1522.69 1522.73 1522.76 1522.78 1522.78 1522.80 1522.87 1522.87 1522.91 1522.94 1522.96 1523.04 1523.05 1523.05 1523.32 1523.71 1524.06 1524.43 1524.80 1525.14 1525.54 1525.83 1526.18 1526.52 1526.86 1527.12 1527.48 1527.75 1528.02 1528.31 1528.56 1528.82 1529.04 1529.27 1529.47 1529.69 1529.88 1530.05 1530.19 1530.31 1530.43 1530.49 1530.58 1530.62 1530.67 1530.69 1530.68 1530.68 1530.63 1530.58 1530.53 1530.44 1530.33 1530.24 1530.10 1529.90 1529.79 1529.57 1529.40 1529.17 1528.98 1528.73 1528.54 1528.30 1528.03 1527.76 1527.48 1527.23 1526.92 1526.67 1526.34 1526.03
1520.03 1520.09 1520.09 1520.13 1520.20 1520.18 1520.26 1520.24 1520.28 1520.35 1520.39 1520.38 1520.42 1520.48 1520.47 1520.55 1520.54 1520.58 1520.63 1520.62 1520.70 1520.72 1520.76 1520.76 1520.83 1520.85 1520.87 1520.89 1520.90 1520.95 1520.96 1521.00 1521.03 1521.06 1521.08 1521.12 1521.18 1521.18 1521.19 1521.24 1521.26 1521.31 1521.30 1521.36 1521.35 1521.41 1521.41 1521.45 1521.51 1521.52 1521.54 1521.55 1521.61 1521.64 1521.67 1521.69 1521.72 1521.72 1521.75 1521.77 1521.83 1521.83 1521.85 1521.89 1521.94 1521.95 1522.01 1522.03 1522.07 1522.10 1522.12 1522.13 1522.17 1522.21 1522.24 1522.27 1522.28 1522.32 1522.33 1522.35 1522.41 1522.43 1522.48 1522.48 1522.52 1522.57 1522.61 1522.63 1522.64 1522.70 1522.71 1522.76 1522.77 1522.80 1522.87 1522.91 1522.93 1522.95 1522.97 1523.02 1523.07 1523.07 1523.14 1523.45 1523.79 1524.20 1524.52 1524.86 1525.21 1536.35 1538.10 1538.51 1537.34 1526.81 1527.11 1527.38 1527.71 1527.98 1528.20 1528.45 1528.71 1528.89 1529.07 1529.31 1529.49 1529.64 1529.75 1529.87 1529.99 1530.07 1530.17 1530.23 1530.26 1530.25 1530.26 1530.24 1530.25 1530.16 1530.11 1530.04 1529.90 1529.82 1529.70 1529.51 1529.37 1529.20 1529.01 1528.79 1528.59 1528.40 1528.15 1527.94 1527.69 1527.43 1527.19 1526.89 1526.60 1526.31 1526.07 1525.75
1520.05 1520.07 1520.13 1520.17 1520.18 1520.24 1520.26 1520.30 1520.30 1520.34 1520.38 1520.39 1520.45 1520.51 1520.52 1520.56 1520.59 1520.62 1520.62 1520.68 1520.69 1520.73 1520.76 1520.77 1520.84 1520.88 1520.89 1520.92 1520.97 1520.96 1520.98 1521.03 1521.03 1521.08 1521.09 1521.15 1521.19 1521.18 1521.19 1521.22 1521.28 1521.32 1521.30 1521.34 1521.36 1521.42 1521.41 1521.44 1521.51 1521.52 1521.57 1521.57 1521.62 1521.60 1521.61 1521.68 1521.69 1521.73 1521.78 1521.76 1521.78 1521.82 1521.85 1521.87 1521.89 1521.97 1522.00 1521.99 1522.01 1522.07 1522.07 1522.13 1522.13 1522.19 1522.23 1522.23 1522.24 1522.31 1522.34 1522.35 1522.39 1522.44 1522.46 1522.46 1522.54 1522.54 1522.59 1522.64 1522.63 1522.67 1522.75 1522.73 1522.76 1522.82 1522.86 1522.89 1522.94 1522.96 1522.96 1523.03 1523.05 1523.09 1523.10 1523.15 1523.55 1523.90 1524.25 1524.59 1524.93 1537.32 1539.28 1539.90 1538.30 1526.50 1526.80 1527.07 1527.33 1527.59 1527.86 1528.07 1528.32 1528.51 1528.73 1528.88 1529.06 1529.23 1529.36 1529.48 1529.57 1529.67 1529.74 1529.78 1529.85 1529.84 1529.85 1529.82 1529.81 1529.73 1529.68 1529.59 1529.52 1529.40 1529.24 1529.13 1528.95 1528.79 1528.60 1528.41 1528.24 1527.99 1527.81 1527.58 1527.33 1527.08 1526.82 1526.54 1526.27 1526.01 1525.71 1525.43
1520.03 1520.10 1520.11 1520.18 1520.16 1520.25 1520.28 1520.28 1520.34 1520.37 1520.39 1520.45 1520.48 1520.50 1520.53 1520.55 1520.61 1520.62 1520.66 1520.70 1520.73 1520.74 1520.79 1520.81 1520.84 1520.85 1520.91 1520.93 1520.95 1521.02 1521.03 1521.04 1521.08 1521.10 1521.15 1521.14 1521.19 1521.19 1521.24 1521.25 1521.26 1521.32 1521.32 1521.38 1521.36 1521.39 1521.46 1521.43 1521.49 1521.50 1521.51 1521.56 1521.61 1521.60 1521.66 1521.69 1521.68 1521.69 1521.73 1521.78 1521.78 1521.84 1521.83 1521.84 1521.88 1521.91 1521.94 1521.95 1522.02 1522.06 1522.09 1522.07 1522.14 1522.14 1522.19 1522.23 1522.27 1522.26 1522.32 1522.33 1522.39 1522.42 1522.46 1522.45 1522.48 1522.56 1522.59 1522.61 1522.64 1522.67 1522.73 1522.77 1522.80 1522.82 1522.87 1522.89 1522.93 1522.95 1522.97 1523.06 1523.07 1523.07 1523.15 1523.14 1523.23 1523.62 1523.91 1524.27 1524.63 1537.26 1539.16 1539.37 1538.24 1526.13 1526.41 1526.73 1526.96 1527.26 1527.48 1527.73 1527.91 1528.15 1528.32 1528.51 1528.64 1528.79 1528.94 1529.06 1529.14 1529.27 1529.33 1529.39 1529.39 1529.40 1529.45 1529.39 1529.37 1529.35 1529.25 1529.21 1529.12 1528.99 1528.83 1528.75 1528.59 1528.39 1528.25 1528.06 1527.87 1527.65 1527.43 1527.20 1526.95 1526.73 1526.49 1526.23 1525.97 1525.64 1525.37 1525.09
1520.03 1520.08 1520.14 1520.14 1520.17 1520.22 1520.24 1520.31 1520.34 1520.40 1520.40 1520.42 1520.46 1520.48 1520.52 1520.57 1520.60 1520.66 1520.65 1520.72 1520.74 1520.77 1520.84 1520.83 1520.86 1520.92 1520.95 1520.96 1520.99 1521.01 1521.06 1521.08 1521.10 1521.14 1521.12 1521.18 1521.20 1521.23 1521.23 1521.29 1521.31 1521.33 1521.32 1521.37 1521.42 1521.42 1521.44 1521.47 1521.51 1521.53 1521.56 1521.58 1521.56 1521.63 1521.61 1521.67 1521.67 1521.71 1521.70 1521.76 1521.76 1521.77 1521.81 1521.84 1521.86 1521.91 1521.92 1521.94 1522.00 1522.01 1522.04 1522.06 1522.13 1522.16 1522.15 1522.19 1522.24 1522.26 1522.29 1522.33 1522.37 1522.41 1522.43 1522.46 1522.50 1522.54 1522.54 1522.57 1522.64 1522.68 1522.69 1522.77 1522.76 1522.83 1522.87 1522.91 1522.89 1522.97 1523.01 1523.02 1523.09 1523.13 1523.12 1523.20 1523.22 1523.27 1523.64 1523.95 1524.29 1535.34 1537.31 1537.40 1536.20 1525.81 1526.09 1526.38 1526.62 1526.88 1527.13 1527.31 1527.55 1527.75 1527.92 1528.13 1528.26 1528.39 1528.52 1528.63 1528.73 1528.85 1528.89 1528.94 1528.99 1529.00 1528.98 1528.99 1528.96 1528.92 1528.83 1528.79 1528.69 1528.55 1528.47 1528.31 1528.16 1528.00 1527.83 1527.68 1527.46 1527.24 1527.03 1526.83 1526.59 1526.35 1526.09 1525.86 1525.58 1525.35 1525.05 1524.80
1520.05 1520.08 1520.10 1520.18 1520.23 1520.22 1520.26 1520.28 1520.36 1520.39 1520.42 1520.44 1520.51 1520.56 1520.55 1520.57 1520.65 1520.64 1520.70 1520.74 1520.74 1520.77 1520.85 1520.85 1520.91 1520.91 1520.96 1520.98 1521.01 1521.05 1521.05 1521.07 1521.12 1521.16 1521.15 1521.20 1521.21 1521.26 1521.26 1521.27 1521.30 1521.34 1521.35 1521.36 1521.39 1521.39 1521.43 1521.44 1521.50 1521.51 1521.53 1521.54 1521.55 1521.62 1521.63 1521.62 1521.69 1521.68 1521.71 1521.76 1521.74 1521.78 1521.83 1521.86 1521.84 1521.90 1521.92 1521.95 1521.95 1521.99 1522.05 1522.04 1522.06 1522.14 1522.17 1522.20 1522.22 1522.23 1522.24 1522.32 1522.36 1522.35 1522.40 1522.43 1522.48 1522.52 1522.55 1522.56 1522.62 1522.66 1522.71 1522.74 1522.75 1522.79 1522.86 1522.90 1522.92 1522.93 1522.98 1523.03 1523.07 1523.13 1523.17 1523.20 1523.24 1523.28 1523.32 1523.64 1523.94 1524.29 1524.59 1524.90 1525.17 1525.45 1525.73 1525.98 1526.24 1526.53 1526.71 1526.93 1527.18 1527.34 1527.53 1527.71 1527.88 1528.00 1528.11 1528.23 1528.33 1528.40 1528.47 1528.54 1528.54 1528.59 1528.58 1528.55 1528.55 1528.48 1528.41 1528.33 1528.28 1528.15 1528.04 1527.93 1527.75 1527.59 1527.47 1527.26 1527.06 1526.90 1526.71 1526.44 1526.23 1526.00 1525.74 1525.53 1525.28 1524.99 1524.70 1524.73
1520.06 1520.12 1520.12 1520.16 1520.19 1520.22 1520.31 1520.33 1520.33 1520.42 1520.44 1520.50 1520.52 1520.55 1520.58 1520.61 1520.63 1520.68 1520.70 1520.74 1520.79 1520.85 1520.83 1520.87 1520.91 1520.93 1520.97 1521.01 1521.01 1521.06 1521.05 1521.09 1521.12 1521.16 1521.15 1521.18 1521.23 1521.26 1521.26 1521.32 1521.34 1521.33 1521.33 1521.41 1521.39 1521.41 1521.47 1521.46 1521.50 1521.51 1521.55 1521.53 1521.57 1521.61 1521.62 1521.66 1521.66 1521.66 1521.68 1521.71 1521.76 1521.80 1521.78 1521.84 1521.83 1521.87 1521.87 1521.93 1521.96 1521.97 1522.00 1522.04 1522.04 1522.08 1522.14 1522.15 1522.16 1522.19 1522.24 1522.29 1522.33 1522.35 1522.40 1522.43 1522.47 1522.49 1522.53 1522.58 1522.61 1522.67 1522.67 1522.74 1522.78 1522.78 1522.81 1522.86 1522.95 1522.94 1523.01 1523.00 1523.06 1523.09 1523.13 1523.18 1523.22 1523.28 1523.31 1523.36 1523.64 1523.94 1524.28 1524.55 1524.83 1525.14 1525.38 1525.63 1525.87 1526.11 1526.38 1526.59 1526.80 1526.99 1527.14 1527.31 1527.44 1527.59 1527.69 1527.83 1527.89 1528.01 1528.07 1528.11 1528.11 1528.13 1528.18 1528.12 1528.09 1528.09 1527.98 1527.94 1527.82 1527.74 1527.60 1527.49 1527.37 1527.20 1527.03 1526.89 1526.70 1526.49 1526.28 1526.08 1525.84 1525.65 1525.38 1525.15 1524.92 1524.66 1524.66 1524.69
1520.07 1520.10 1520.12 1520.20 1520.22 1520.27 1520.28 1520.33 1520.35 1520.43 1520.45 1520.51 1520.50 1520.54 1520.60 1520.62 1520.66 1520.69 1520.73 1520.74 1520.78 1520.85 1520.87 1520.91 1520.91 1520.95 1520.97 1521.01 1521.07 1521.07 1521.12 1521.10 1521.15 1521.18 1521.19 1521.22 1521.26 1521.25 1521.30 1521.29 1521.33 1521.34 1521.35 1521.41 1521.39 1521.42 1521.45 1521.46 1521.51 1521.50 1521.51 1521.55 1521.54 1521.57 1521.60 1521.65 1521.66 1521.68 1521.70 1521.71 1521.75 1521.76 1521.81 1521.79 1521.84 1521.84 1521.85 1521.92 1521.96 1521.96 1522.01 1522.00 1522.05 1522.05 1522.09 1522.12 1522.17 1522.20 1522.22 1522.26 1522.30 1522.34 1522.39 1522.40 1522.47 1522.47 1522.49 1522.56 1522.60 1522.61 1522.66 1522.72 1522.75 1522.79 1522.83 1522.86 1522.89 1522.98 1522.98 1523.02 1523.06 1523.10 1523.15 1523.21 1523.24 1523.28 1523.29 1523.36 1523.41 1523.63 1523.92 1524.22 1524.50 1524.75 1525.01 1525.29 1525.51 1525.75 1526.00 1526.16 1526.37 1526.55 1526.71 1526.90 1527.02 1527.16 1527.32 1527.40 1527.49 1527.56 1527.64 1527.65 1527.69 1527.74 1527.74 1527.71 1527.70 1527.67 1527.58 1527.53 1527.42 1527.33 1527.20 1527.07 1526.94 1526.82 1526.68 1526.51 1526.33 1526.10 1525.92 1525.68 1525.46 1525.27 1525.04 1524.78 1524.60 1524.63 1524.69 1524.71
1520.04 1520.08 1520.11 1520.20 1520.24 1520.27 1520.31 1520.32 1520.41 1520.43 1520.43 1520.48 1520.52 1520.55 1520.63 1520.62 1520.69 1520.70 1520.73 1520.79 1520.81 1520.86 1520.91 1520.90 1520.93 1520.96 1520.99 1521.01 1521.08 1521.09 1521.14 1521.14 1521.18 1521.21 1521.23 1521.26 1521.23 1521.26 1521.29 1521.32 1521.32 1521.33 1521.40 1521.42 1521.41 1521.45 1521.48 1521.45 1521.52 1521.51 1521.51 1521.52 1521.56 1521.59 1521.59 1521.62 1521.63 1521.64 1521.69 1521.72 1521.73 1521.73 1521.74 1521.78 1521.81 1521.83 1521.88 1521.88 1521.94 1521.94 1521.94 1522.02 1522.00 1522.07 1522.10 1522.14 1522.12 1522.18 1522.23 1522.24 1522.29 1522.35 1522.35 1522.39 1522.44 1522.48 1522.50 1522.54 1522.56 1522.61 1522.67 1522.72 1522.78 1522.79 1522.84 1522.89 1522.94 1522.97 1523.01 1523.07 1523.10 1523.15 1523.18 1523.20 1523.25 1523.31 1523.35 1523.38 1523.38 1523.46 1523.58 1523.85 1524.14 1524.41 1524.68 1524.92 1525.15 1525.35 1525.56 1525.77 1526.00 1526.17 1526.32 1526.47 1526.66 1526.75 1526.86 1526.99 1527.06 1527.13 1527.20 1527.27 1527.31 1527.28 1527.29 1527.30 1527.27 1527.20 1527.16 1527.06 1527.02 1526.88 1526.79 1526.68 1526.53 1526.40 1526.23 1526.11 1525.90 1525.70 1525.52 1525.34 1525.10 1524.88 1524.68 1524.60 1524.61 1524.63 1524.67 1524.69
1520.03 1520.07 1520.12 1520.16 1520.24 1520.24 1520.29 1520.32 1520.37 1520.45 1520.48 1520.54 1520.56 1520.61 1520.64 1520.69 1520.69 1520.76 1520.77 1520.77 1520.81 1520.84 1520.89 1520.93 1520.97 1520.97 1521.02 1521.04 1521.07 1521.11 1521.13 1521.14 1521.18 1521.21 1521.24 1521.23 1521.26 1521.30 1521.29 1521.35 1521.37 1521.38 1521.35 1521.40 1521.39 1521.45 1521.46 1521.50 1521.51 1521.52 1521.55 1521.55 1521.56 1521.58 1521.57 1521.60 1521.62 1521.66 1521.70 1521.66 1521.72 1521.75 1521.77 1521.77 1521.78 1521.82 1521.87 1521.87 1521.88 1521.90 1521.95 1522.01 1522.03 1522.02 1522.05 1522.07 1522.12 1522.15 1522.19 1522.25 1522.25 1522.30 1522.35 1522.36 1522.44 1522.48 1522.47 1522.54 1522.57 1522.60 1522.65 1522.69 1522.73 1522.79 1522.81 1522.84 1522.91 1522.96 1522.97 1523.05 1523.11 1523.11 1523.15 1523.24 1523.26 1523.28 1523.33 1523.39 1523.41 1523.44 1523.51 1523.55 1523.76 1524.05 1524.32 1524.55 1524.76 1524.99 1525.23 1525.41 1525.58 1525.77 1525.94 1526.07 1526.23 1526.35 1526.49 1526.59 1526.66 1526.70 1526.76 1526.84 1526.87 1526.90 1526.85 1526.84 1526.83 1526.78 1526.76 1526.68 1526.58 1526.51 1526.36 1526.25 1526.16 1525.98 1525.85 1525.68 1525.50 1525.34 1525.15 1524.97 1524.76 1524.56 1524.58 1524.57 1524.59 1524.60 1524.62 1524.64
1520.04 1520.12 1520.12 1520.19 1520.22 1520.29 1520.32 1520.34 1520.37 1520.44 1520.49 1520.52 1520.54 1520.58 1520.64 1520.67 1520.69 1520.74 1520.77 1520.85 1520.86 1520.86 1520.94 1520.98 1520.97 1521.01 1521.02 1521.09 1521.07 1521.14 1521.12 1521.15 1521.19 1521.20 1521.21 1521.25 1521.26 1521.30 1521.31 1521.30 1521.38 1521.38 1521.41 1521.40 1521.42 1521.43 1521.48 1521.48 1521.47 1521.50 1521.50 1521.54 1521.55 1521.55 1521.56 1521.63 1521.63 1521.62 1521.67 1521.65 1521.67 1521.74 1521.76 1521.77 1521.79 1521.78 1521.86 1521.84 1521.89 1521.90 1521.96 1521.96 1521.99 1522.03 1522.04 1522.10 1522.10 1522.14 1522.17 1522.22 1522.27 1522.30 1522.35 1522.36 1522.41 1522.42 1522.46 1522.55 1522.54 1522.61 1522.68 1522.69 1522.73 1522.78 1522.81 1522.84 1522.90 1522.95 1522.99 1523.01 1523.11 1523.13 1523.16 1523.19 1523.27 1523.29 1523.33 1523.36 1523.44 1523.46 1523.48 1523.52 1523.57 1523.69 1523.93 1524.17 1524.39 1524.63 1524.81 1524.99 1525.23 1525.40 1525.56 1525.66 1525.83 1525.96 1526.08 1526.16 1526.26 1526.28 1526.33 1526.41 1526.46 1526.44 1526.42 1526.40 1526.39 1526.34 1526.30 1526.24 1526.18 1526.07 1525.96 1525.87 1525.72 1525.61 1525.44 1525.28 1525.12 1524.92 1524.73 1524.55 1524.52 1524.52 1524.55 1524.58 1524.61 1524.60 1524.65 1524.68
1520.03 1520.08 1520.11 1520.21 1520.22 1520.26 1520.29 1520.38 1520.41 1520.43 1520.51 1520.54 1520.59 1520.62 1520.67 1520.69 1520.72 1520.78 1520.78 1520.86 1520.86 1520.90 1520.93 1520.95 1521.00 1521.04 1521.05 1521.07 1521.11 1521.15 1521.18 1521.16 1521.21 1521.24 1521.27 1521.24 1521.27 1521.29 1521.30 1521.36 1521.34 1521.36 1521.37 1521.43 1521.45 1521.43 1521.43 1521.45 1521.50 1521.50 1521.51 1521.55 1521.55 1521.57 1521.58 1521.62 1521.61 1521.62 1521.67 1521.64 1521.71 1521.72 1521.70 1521.77 1521.79 1521.80 1521.83 1521.83 1521.88 1521.90 1521.90 1521.98 1521.97 1522.01 1522.01 1522.07 1522.11 1522.11 1522.20 1522.18 1522.22 1522.29 1522.32 1522.33 1522.37 1522.42 1522.46 1522.52 1522.56 1522.62 1522.66 1522.67 1522.74 1522.81 1522.82 1522.85 1522.90 1522.97 1523.00 1523.05 1523.06 1523.11 1523.16 1523.21 1523.24 1523.30 1523.37 1523.42 1523.41 1523.50 1523.49 1523.55 1523.58 1523.62 1523.69 1523.78 1524.01 1524.24 1524.42 1524.64 1524.80 1524.96 1525.14 1525.29 1525.41 1525.52 1525.65 1525.73 1525.80 1525.89 1525.92 1525.97 1526.02 1526.04 1526.03 1525.98 1525.96 1525.96 1525.87 1525.85 1525.73 1525.67 1525.52 1525.43 1525.34 1525.17 1525.06 1524.90 1524.71 1524.52 1524.45 1524.52 1524.50 1524.52 1524.53 1524.57 1524.59 1524.63 1524.62 1524.66
1520.03 1520.10 1520.14 1520.19 1520.24 1520.25 1520.35 1520.38 1520.42 1520.44 1520.49 1520.51 1520.59 1520.62 1520.67 1520.70 1520.76 1520.76 1520.83 1520.82 1520.90 1520.89 1520.93 1520.96 1520.98 1521.03 1521.06 1521.10 1521.15 1521.16 1521.15 1521.21 1521.21 1521.23 1521.24 1521.28 1521.28 1521.29 1521.35 1521.37 1521.34 1521.39 1521.37 1521.41 1521.45 1521.43 1521.45 1521.47 1521.47 1521.53 1521.55 1521.56 1521.57 1521.57 1521.59 1521.62 1521.61 1521.60 1521.66 1521.65 1521.66 1521.70 1521.74 1521.73 1521.76 1521.76 1521.78 1521.83 1521.85 1521.88 1521.93 1521.96 1521.95 1522.02 1522.05 1522.07 1522.06 1522.13 1522.13 1522.18 1522.22 1522.28 1522.30 1522.33 1522.37 1522.43 1522.46 1522.53 1522.53 1522.58 1522.64 1522.67 1522.73 1522.79 1522.84 1522.85 1522.89 1522.97 1523.02 1523.07 1523.06 1523.15 1523.18 1523.22 1523.26 1523.32 1523.38 1523.39 1523.44 1523.50 1523.55 1523.55 1523.63 1523.67 1523.69 1523.71 1523.76 1523.80 1524.03 1524.24 1524.40 1524.57 1524.74 1524.85 1524.96 1525.11 1525.24 1525.28 1525.39 1525.45 1525.51 1525.56 1525.59 1525.58 1525.60 1525.60 1525.56 1525.48 1525.48 1525.42 1525.34 1525.24 1525.15 1525.00 1524.89 1524.76 1524.64 1524.50 1524.45 1524.48 1524.50 1524.51 1524.49 1524.50 1524.57 1524.56 1524.56 1524.60 1524.59 1524.66
1520.05 1520.10 1520.17 1520.16 1520.24 1520.29 1520.35 1520.38 1520.43 1520.44 1520.52 1520.57 1520.62 1520.64 1520.67 1520.68 1520.76 1520.79 1520.80 1520.83 1520.92 1520.92 1520.97 1520.97 1521.01 1521.02 1521.05 1521.12 1521.12 1521.16 1521.16 1521.20 1521.20 1521.23 1521.28 1521.27 1521.29 1521.34 1521.36 1521.35 1521.38 1521.40 1521.43 1521.43 1521.41 1521.42 1521.45 1521.47 1521.49 1521.48 1521.49 1521.51 1521.54 1521.54 1521.60 1521.59 1521.62 1521.62 1521.66 1521.65 1521.64 1521.69 1521.69 1521.71 1521.73 1521.75 1521.78 1521.82 1521.83 1521.90 1521.88 1521.94 1521.94 1521.98 1522.03 1522.06 1522.07 1522.13 1522.12 1522.17 1522.20 1522.26 1522.32 1522.36 1522.38 1522.41 1522.46 1522.52 1522.52 1522.58 1522.66 1522.67 1522.76 1522.77 1522.83 1522.84 1522.89 1522.96 1523.03 1523.05 1523.12 1523.14 1523.21 1523.23 1523.25 1523.31 1523.39 1523.42 1523.46 1523.49 1523.56 1523.60 1523.61 1523.65 1523.68 1523.70 1523.76 1523.79 1523.85 1523.89 1524.02 1524.17 1524.33 1524.43 1524.58 1524.67 1524.78 1524.91 1524.98 1525.03 1525.10 1525.14 1525.13 1525.16 1525.13 1525.13 1525.11 1525.06 1525.02 1524.97 1524.92 1524.79 1524.70 1524.62 1524.49 1524.40 1524.41 1524.43 1524.46 1524.48 1524.45 1524.52 1524.51 1524.53 1524.51 1524.53 1524.58 1524.58 1524.59 1524.63
1520.04 1520.12 1520.13 1520.17 1520.23 1520.31 1520.31 1520.37 1520.40 1520.47 1520.52 1520.57 1520.57 1520.63 1520.66 1520.71 1520.77 1520.82 1520.84 1520.84 1520.92 1520.93 1520.95 1521.02 1521.06 1521.09 1521.09 1521.11 1521.16 1521.19 1521.16 1521.21 1521.22 1521.27 1521.28 1521.29 1521.33 1521.34 1521.36 1521.34 1521.36 1521.38 1521.42 1521.41 1521.43 1521.46 1521.45 1521.50 1521.49 1521.52 1521.53 1521.54 1521.51 1521.58 1521.56 1521.60 1521.60 1521.64 1521.61 1521.66 1521.68 1521.71 1521.68 1521.71 1521.75 1521.76 1521.76 1521.80 1521.81 1521.83 1521.91 1521.91 1521.92 1521.96 1522.02 1522.02 1522.09 1522.12 1522.14 1522.19 1522.24 1522.24 1522.26 1522.34 1522.36 1522.43 1522.46 1522.52 1522.55 1522.57 1522.61 1522.66 1522.74 1522.77 1522.84 1522.87 1522.94 1522.94 1523.03 1523.03 1523.07 1523.14 1523.20 1523.21 1523.27 1523.30 1523.40 1523.40 1523.46 1523.51 1523.56 1523.60 1523.62 1523.64 1523.70 1523.76 1523.76 1523.79 1523.82 1523.87 1523.90 1523.93 1523.97 1524.06 1524.17 1524.28 1524.38 1524.45 1524.53 1524.60 1524.64 1524.70 1524.72 1524.71 1524.73 1524.70 1524.69 1524.62 1524.61 1524.54 1524.48 1524.40 1524.40 1524.41 1524.38 1524.40 1524.40 1524.40 1524.47 1524.44 1524.45 1524.45 1524.48 1524.51 1524.50 1524.52 1524.55 1524.57 1524.57 1524.64
1520.04 1520.08 1520.14 1520.23 1520.22 1520.29 1520.33 1520.37 1520.41 1520.49 1520.54 1520.54 1520.59 1520.64 1520.67 1520.72 1520.79 1520.80 1520.85 1520.85 1520.89 1520.93 1521.01 1520.98 1521.02 1521.05 1521.10 1521.15 1521.14 1521.17 1521.18 1521.22 1521.27 1521.27 1521.30 1521.33 1521.33 1521.36 1521.33 1521.36 1521.40 1521.37 1521.40 1521.40 1521.43 1521.47 1521.48 1521.46 1521.47 1521.49 1521.50 1521.55 1521.53 1521.54 1521.55 1521.57 1521.62 1521.62 1521.62 1521.63 1521.64 1521.70 1521.67 1521.70 1521.73 1521.77 1521.78 1521.78 1521.85 1521.82 1521.85 1521.88 1521.96 1521.98 1521.97 1522.00 1522.05 1522.09 1522.15 1522.16 1522.20 1522.23 1522.27 1522.33 1522.38 1522.39 1522.42 1522.50 1522.53 1522.58 1522.64 1522.69 1522.73 1522.77 1522.84 1522.84 1522.89 1522.99 1523.03 1523.04 1523.07 1523.12 1523.21 1523.25 1523.26 1523.33 1523.38 1523.39 1523.47 1523.51 1523.55 1523.57 1523.64 1523.67 1523.73 1523.72 1523.76 1523.82 1523.83 1523.90 1523.91 1523.94 1524.00 1524.00 1524.05 1524.04 1524.11 1524.10 1524.14 1524.14 1524.22 1524.27 1524.29 1524.27 1524.32 1524.26 1524.28 1524.30 1524.34 1524.33 1524.37 1524.37 1524.34 1524.35 1524.42 1524.41 1524.41 1524.46 1524.46 1524.43 1524.46 1524.45 1524.48 1524.51 1524.51 1524.57 1524.56 1524.59 1524.60 1524.61
1520.06 1520.09 1520.13 1520.17 1520.25 1520.29 1520.33 1520.37 1520.44 1520.45 1520.55 1520.55 1520.60 1520.64 1520.71 1520.73 1520.78 1520.80 1520.85 1520.89 1520.89 1520.95 1521.01 1521.04 1521.06 1521.06 1521.08 1521.11 1521.16 1521.16 1521.22 1521.21 1521.23 1521.27 1521.30 1521.29 1521.30 1521.32 1521.34 1521.40 1521.39 1521.40 1521.43 1521.45 1521.44 1521.45 1521.45 1521.50 1521.46 1521.50 1521.49 1521.50 1521.54 1521.52 1521.57 1521.59 1521.58 1521.62 1521.60 1521.62 1521.62 1521.65 1521.68 1521.71 1521.74 1521.73 1521.74 1521.78 1521.81 1521.83 1521.87 1521.90 1521.90 1521.98 1521.97 1522.01 1522.05 1522.10 1522.13 1522.15 1522.22 1522.22 1522.28 1522.33 1522.37 1522.42 1522.47 1522.49 1522.51 1522.59 1522.60 1522.67 1522.74 1522.79 1522.83 1522.88 1522.92 1522.99 1522.99 1523.03 1523.09 1523.14 1523.19 1523.23 1523.30 1523.31 1523.37 1523.42 1523.46 1523.50 1523.56 1523.60 1523.65 1523.68 1523.71 1523.74 1523.80 1523.83 1523.89 1523.91 1523.92 1523.95 1523.99 1524.04 1524.04 1524.08 1524.10 1524.10 1524.12 1524.15 1524.18 1524.23 1524.24 1524.25 1524.25 1524.26 1524.29 1524.30 1524.31 1524.33 1524.35 1524.37 1524.38 1524.36 1524.37 1524.41 1524.41 1524.41 1524.46 1524.44 1524.48 1524.45 1524.47 1524.49 1524.51 1524.55 1524.53 1524.56 1524.61 1524.61
1520.02 1520.10 1520.16 1520.22 1520.23 1520.28 1520.33 1520.40 1520.43 1520.46 1520.53 1520.55 1520.61 1520.65 1520.71 1520.74 1520.76 1520.80 1520.86 1520.90 1520.91 1520.97 1520.98 1521.01 1521.08 1521.11 1521.14 1521.12 1521.16 1521.22 1521.19 1521.22 1521.28 1521.27 1521.28 1521.33 1521.33 1521.36 1521.34 1521.39 1521.41 1521.38 1521.41 1521.44 1521.45 1521.47 1521.49 1521.48 1521.46 1521.49 1521.49 1521.54 1521.54 1521.54 1521.55 1521.59 1521.57 1521.61 1521.62 1521.63 1521.67 1521.69 1521.69 1521.68 1521.72 1521.72 1521.77 1521.78 1521.81 1521.86 1521.85 1521.86 1521.92 1521.94 1521.98 1521.98 1522.05 1522.10 1522.11 1522.12 1522.20 1522.25 1522.24 1522.33 1522.37 1522.39 1522.42 1522.49 1522.54 1522.57 1522.63 1522.69 1522.72 1522.77 1522.81 1522.85 1522.89 1522.97 1523.01 1523.08 1523.09 1523.16 1523.19 1523.23 1523.27 1523.36 1523.41 1523.42 1523.49 1523.51 1523.59 1523.62 1523.63 1523.69 1523.74 1523.79 1523.79 1523.86 1523.85 1523.93 1523.96 1523.94 1524.02 1524.04 1524.03 1524.08 1524.12 1524.14 1524.16 1524.19 1524.16 1524.22 1524.23 1524.25 1524.26 1524.30 1524.26 1524.30 1524.30 1524.31 1524.37 1524.35 1524.36 1524.37 1524.40 1524.41 1524.43 1524.41 1524.44 1524.43 1524.45 1524.49 1524.51 1524.51 1524.49 1524.50 1524.53 1524.56 1524.57 1524.57
1520.07 1520.12 1520.12 1520.20 1520.23 1520.32 1520.34 1520.38 1520.45 1520.47 1520.51 1520.58 1520.62 1520.66 1520.68 1520.77 1520.79 1520.83 1520.85 1520.88 1520.93 1520.99 1521.02 1521.00 1521.06 1521.08 1521.14 1521.15 1521.19 1521.22 1521.21 1521.24 1521.24 1521.26 1521.30 1521.33 1521.32 1521.35 1521.34 1521.36 1521.42 1521.40 1521.44 1521.46 1521.42 1521.49 1521.45 1521.50 1521.51 1521.53 1521.53 1521.51 1521.56 1521.52 1521.57 1521.58 1521.58 1521.57 1521.60 1521.64 1521.62 1521.63 1521.68 1521.68 1521.74 1521.72 1521.77 1521.78 1521.83 1521.84 1521.87 1521.88 1521.89 1521.91 1521.96 1522.03 1522.02 1522.06 1522.10 1522.17 1522.21 1522.24 1522.26 1522.31 1522.36 1522.36 1522.45 1522.45 1522.53 1522.58 1522.60 1522.64 1522.74 1522.76 1522.80 1522.88 1522.89 1522.97 1523.00 1523.08 1523.11 1523.16 1523.22 1523.26 1523.32 1523.34 1523.39 1523.43 1523.45 1523.51 1523.55 1523.59 1523.64 1523.70 1523.73 1523.78 1523.78 1523.85 1523.86 1523.92 1523.94 1523.94 1523.97 1524.06 1524.04 1524.10 1524.13 1524.14 1524.15 1524.20 1524.22 1524.20 1524.25 1524.28 1524.24 1524.30 1524.28 1524.30 1524.31 1524.35 1524.36 1524.36 1524.37 1524.36 1524.40 1524.40 1524.41 1524.42 1524.43 1524.42 1524.47 1524.46 1524.47 1524.49 1524.51 1524.53 1524.56 1524.54 1524.59 1524.60
1520.03 1520.12 1520.18 1520.18 1520.23 1520.33 1520.34 1520.37 1520.44 1520.49 1520.52 1520.60 1520.61 1520.66 1520.73 1520.77 1520.80 1520.82 1520.86 1520.87 1520.94 1520.96 1521.01 1521.04 1521.07 1521.09 1521.15 1521.14 1521.18 1521.17 1521.21 1521.22 1521.27 1521.28 1521.31 1521.31 1521.31 1521.36 1521.38 1521.36 1521.41 1521.43 1521.42 1521.45 1521.47 1521.48 1521.45 1521.48 1521.51 1521.48 1521.50 1521.52 1521.52 1521.57 1521.54 1521.58 1521.57 1521.62 1521.59 1521.60 1521.63 1521.65 1521.69 1521.70 1521.70 1521.73 1521.76 1521.78 1521.78 1521.85 1521.87 1521.90 1521.92 1521.93 1521.94 1522.03 1522.03 1522.10 1522.13 1522.14 1522.18 1522.24 1522.26 1522.30 1522.35 1522.39 1522.44 1522.47 1522.54 1522.56 1522.62 1522.66 1522.71 1522.75 1522.80 1522.84 1522.91 1522.97 1522.99 1523.05 1523.08 1523.18 1523.20 1523.26 1523.30 1523.35 1523.41 1523.45 1523.47 1523.51 1523.60 1523.60 1523.65 1523.66 1523.75 1523.76 1523.79 1523.83 1523.88 1523.90 1523.95 1524.00 1523.98 1524.01 1524.04 1524.07 1524.08 1524.12 1524.14 1524.18 1524.20 1524.24 1524.22 1524.25 1524.24 1524.25 1524.31 1524.32 1524.35 1524.36 1524.34 1524.38 1524.36 1524.37 1524.41 1524.40 1524.43 1524.46 1524.46 1524.46 1524.47 1524.45 1524.50 1524.50 1524.50 1524.53 1524.53 1524.53 1524.59 1524.57
1520.05 1520.10 1520.15 1520.22 1520.23 1520.27 1520.32 1520.38 1520.45 1520.47 1520.51 1520.61 1520.59 1520.65 1520.73 1520.73 1520.76 1520.84 1520.85 1520.91 1520.92 1520.97 1521.00 1521.02 1521.07 1521.06 1521.15 1521.15 1521.17 1521.22 1521.23 1521.22 1521.24 1521.31 1521.29 1521.34 1521.34 1521.37 1521.38 1521.41 1521.39 1521.41 1521.43 1521.44 1521.47 1521.43 1521.48 1521.47 1521.50 1521.52 1521.53 1521.54 1521.56 1521.57 1521.55 1521.60 1521.60 1521.57 1521.61 1521.63 1521.66 1521.63 1521.65 1521.68 1521.72 1521.76 1521.74 1521.75 1521.83 1521.80 1521.85 1521.89 1521.89 1521.94 1521.97 1522.02 1522.03 1522.08 1522.10 1522.16 1522.16 1522.22 1522.28 1522.30 1522.33 1522.42 1522.46 1522.49 1522.53 1522.57 1522.63 1522.66 1522.70 1522.77 1522.82 1522.83 1522.91 1522.96 1522.99 1523.05 1523.08 1523.13 1523.19 1523.22 1523.32 1523.37 1523.41 1523.43 1523.51 1523.51 1523.57 1523.59 1523.63 1523.71 1523.70 1523.79 1523.83 1523.83 1523.89 1523.88 1523.96 1523.95 1524.02 1524.04 1524.05 1524.10 1524.09 1524.15 1524.14 1524.16 1524.21 1524.24 1524.23 1524.24 1524.29 1524.27 1524.30 1524.32 1524.30 1524.37 1524.37 1524.38 1524.40 1524.39 1524.41 1524.38 1524.43 1524.42 1524.45 1524.42 1524.48 1524.47 1524.49 1524.52 1524.52 1524.50 1524.55 1524.53 1524.57 1524.58
