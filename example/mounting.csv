posição;instalação;remoção;motivo
Redutor terno 1 LA;20/02/2019;20/09/2022;desgaste
Redutor terno 1 LA;20/09/2022;02/10/2022;travamento
Redutor terno 1 LA;02/10/2022;27/10/2024;fadiga
Redutor terno 1 LA;27/10/2024;;
Redutor terno 1 LOA;18/01/2019;18/05/2023;desgaste
Redutor terno 1 LOA;18/05/2023;27/09/2025;desgaste
Redutor terno 1 LOA;27/09/2025;;
Redutor terno 2 LA;01/03/2019;22/04/2019;travamento
Redutor terno 2 LA;22/04/2019;13/09/2021;lascamento
Redutor terno 2 LA;13/09/2021;14/09/2021;travamento
Redutor terno 2 LA;14/09/2021;07/09/2026;desgaste
Redutor terno 2 LA;07/09/2026;21/09/2026;travamento
Redutor terno 2 LA;21/09/2026;;
Redutor terno 2 LOA;18/01/2019;02/07/2023;lascamento
Redutor terno 2 LOA;02/07/2023;;
Redutor terno 3 LA;10/03/2019;25/10/2022;lascamento
Redutor terno 3 LA;25/10/2022;26/09/2025;desgaste
Redutor terno 3 LA;26/09/2025;01/10/2025;travamento
Redutor terno 3 LA;01/10/2025;;
Redutor terno 3 LOA;15/02/2019;14/06/2021;fadiga
Redutor terno 3 LOA;14/06/2021;26/04/2026;desgaste
Redutor terno 3 LOA;26/04/2026;;
Redutor terno 4 LA;19/01/2019;31/05/2023;lascamento
Redutor terno 4 LA;31/05/2023;16/09/2026;lascamento
Redutor terno 4 LA;16/09/2026;;
Redutor terno 4 LOA;13/02/2019;30/07/2023;desgaste
Redutor terno 4 LOA;30/07/2023;15/10/2026;fadiga
Redutor terno 4 LOA;15/10/2026;;
Redutor terno 5 LA;28/02/2019;13/08/2022;lascamento
Redutor terno 5 LA;13/08/2022;07/10/2026;lascamento
Redutor terno 5 LA;07/10/2026;05/11/2026;travamento
Redutor terno 5 LA;05/11/2026;08/11/2026;travamento
Redutor terno 5 LA;08/11/2026;;
Redutor terno 5 LOA;31/01/2019;17/05/2023;desgaste
Redutor terno 5 LOA;17/05/2023;;
Redutor terno 6 LA;04/03/2019;11/08/2023;lascamento
Redutor terno 6 LA;11/08/2023;19/06/2026;desgaste
Redutor terno 6 LA;19/06/2026;07/07/2026;travamento
Redutor terno 6 LA;07/07/2026;09/08/2026;travamento
Redutor terno 6 LA;09/08/2026;;
Redutor terno 6 LOA;04/03/2019;26/06/2023;lascamento
Redutor terno 6 LOA;26/06/2023;;
Picador LA;16/01/2019;06/06/2024;fadiga
Picador LA;06/06/2024;;
Picador LOA;01/03/2019;06/05/2019;travamento
Picador LOA;06/05/2019;07/05/2019;travamento
Picador LOA;07/05/2019;06/11/2021;lascamento
Picador LOA;06/11/2021;16/07/2024;fadiga
Picador LOA;16/07/2024;17/07/2024;travamento
Picador LOA;17/07/2024;25/05/2026;desgaste
Picador LOA;25/05/2026;;
Desfibrador LA;23/02/2019;07/11/2022;desgaste
Desfibrador LA;07/11/2022;;
Desfibrador LOA;12/03/2019;12/07/2021;desgaste
Desfibrador LOA;12/07/2021;04/05/2026;lascamento
Desfibrador LOA;04/05/2026;;
Exaustor LA;05/02/2019;05/05/2023;desgaste
Exaustor LA;05/05/2023;;
Exaustor LOA;17/02/2019;29/05/2024;fadiga
Exaustor LOA;29/05/2024;;
