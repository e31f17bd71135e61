início;fim
19/04/2019;19/06/2019
27/06/2019;09/10/2019
14/10/2019;25/11/2019
21/04/2020;17/05/2020
23/05/2020;07/09/2020
11/09/2020;23/11/2020
22/04/2021;23/06/2021
02/07/2021;22/10/2021
31/10/2021;09/11/2021
10/04/2022;04/05/2022
09/05/2022;10/09/2022
18/09/2022;08/11/2022
05/04/2023;21/06/2023
26/06/2023;19/10/2023
24/10/2023;22/11/2023
14/04/2024;17/05/2024
26/05/2024;11/09/2024
18/09/2024;23/11/2024
22/04/2025;10/06/2025
18/06/2025;12/10/2025
16/10/2025;10/11/2025
07/04/2026;06/05/2026
12/05/2026;15/10/2026
19/10/2026;26/11/2026
