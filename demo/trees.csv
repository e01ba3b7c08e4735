tree,date,trust,species,diameter,height,age
T1,2020-06-02,1,oak,31.0,14.2,41
T1,2021-06-10,1,oak,31.6,14.5,42
T1,2022-05-28,0.5,ash,23.1,14.9,43
T1,2023-06-05,1,oak,,15.2,44
T1,2024-06-01,1,oak,33.2,51.5,54
T1,2025-06-07,1,oak,33.9,15.8,46
T2,2020-06-02,1,birch,12.0,8.1,
T2,2021-06-10,1,birch,13.4,8.9,
T2,2023-06-05,1,birch,13.1,10.2,
T2,2025-06-07,1,birch,15.0,11.4,
T3,2023-06-05,1,pine,20.5,12.0,25
T3,2025-06-07,1,pine,21.9,12.9,27
