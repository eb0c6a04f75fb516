19 squares walked, with 51 sherds and 3 walls
2 sites, 1 scatter and 1 cluster of isolated finds

Cluster 1: site
  Squares    (1,1) (2,1)
  Area       800 m²
  Density    500 to 750 adjusted sherds per hectare (core)
  Walls      0
  Sherds     32 (Wari 5, Chimú 8, plain 19)
  Confirmed  Middle Horizon (5 diagnostic, 8 ambiguous)
  Possible   Late Intermediate (0 diagnostic, 8 ambiguous)
  Possible   Late Horizon (0 diagnostic, 8 ambiguous)
  Unwalked   (3,1)
  Obscured   (3,0)

Cluster 2: site
  Squares    (5,1)
  Area       400 m²
  Density    428 adjusted sherds per hectare (core)
  Walls      3
  Sherds     12 (Chimú 9, Inca 1, plain 2)
  Possible   Middle Horizon (0 diagnostic, 9 ambiguous)
  Possible   Late Intermediate (0 diagnostic, 9 ambiguous)
  Possible   Late Horizon (1 diagnostic, 9 ambiguous)
  Unwalked   (4,1)

Cluster 3: scatter
  Squares    (1,2) (2,2)
  Area       800 m²
  Density    55 to 111 adjusted sherds per hectare (thin)
  Walls      0
  Sherds     6 (Chimú 1, plain 5)
  Possible   Middle Horizon (0 diagnostic, 1 ambiguous)
  Possible   Late Intermediate (0 diagnostic, 1 ambiguous)
  Possible   Late Horizon (0 diagnostic, 1 ambiguous)
  Unwalked   (3,1) (0,3) (1,3) (2,3) (3,3)

Cluster 4: isolated finds
  Squares    (6,2)
  Area       400 m²
  Density    25 adjusted sherds per hectare (thin)
  Walls      0
  Sherds     1 (Gallinazo 1)
  Possible   Early Intermediate (1 diagnostic, 0 ambiguous)
  Unwalked   (7,1) (7,2) (5,3) (6,3) (7,3)

Sites 1 and 2 could be joined by as few as 2 squares
  Unwalked   (3,1) (4,1)
  Obscured   (3,0)
