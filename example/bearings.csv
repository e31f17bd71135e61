posição;instalação;remoção;motivo
Picador LA;28/01/2019;22/01/2022;preventiva
Picador LA;22/01/2022;21/02/2025;preventiva
Picador LA;21/02/2025;;
Picador LOA;09/03/2019;24/01/2022;preventiva
Picador LOA;24/01/2022;01/11/2026;lascamento
Picador LOA;01/11/2026;;
Desfibrador LA;06/02/2019;28/08/2023;desgaste
Desfibrador LA;28/08/2023;;
Desfibrador LOA;10/03/2019;23/01/2021;preventiva
Desfibrador LOA;23/01/2021;09/07/2024;lascamento
Desfibrador LOA;09/07/2024;07/02/2026;preventiva
Desfibrador LOA;07/02/2026;;
Redutor terno 1 LA;13/02/2019;28/08/2020;travamento
Redutor terno 1 LA;28/08/2020;04/08/2021;travamento
Redutor terno 1 LA;04/08/2021;;
Redutor terno 1 LOA;24/01/2019;14/07/2021;lascamento
Redutor terno 1 LOA;14/07/2021;27/06/2023;superaquecimento
Redutor terno 1 LOA;27/06/2023;;
Redutor terno 2 LA;24/01/2019;24/01/2024;preventiva
Redutor terno 2 LA;24/01/2024;16/01/2026;preventiva
Redutor terno 2 LA;16/01/2026;;
Redutor terno 2 LOA;02/01/2019;04/07/2020;superaquecimento
Redutor terno 2 LOA;04/07/2020;31/12/2025;preventiva
Redutor terno 2 LOA;31/12/2025;;
Redutor terno 3 LA;23/02/2019;19/02/2021;preventiva
Redutor terno 3 LA;19/02/2021;19/07/2025;lascamento
Redutor terno 3 LA;19/07/2025;;
Redutor terno 3 LOA;24/02/2019;29/06/2020;travamento
Redutor terno 3 LOA;29/06/2020;02/05/2026;desgaste
Redutor terno 3 LOA;02/05/2026;;
Redutor terno 4 LA;20/01/2019;21/01/2020;preventiva
Redutor terno 4 LA;21/01/2020;;
Redutor terno 4 LOA;03/03/2019;30/10/2022;lascamento
Redutor terno 4 LOA;30/10/2022;;
Redutor terno 5 LA;09/02/2019;16/11/2024;desgaste
Redutor terno 5 LA;16/11/2024;;
Redutor terno 5 LOA;22/02/2019;15/09/2021;lascamento
Redutor terno 5 LOA;15/09/2021;03/06/2024;lascamento
Redutor terno 5 LOA;03/06/2024;;
Redutor terno 6 LA;09/02/2019;26/06/2025;desgaste
Redutor terno 6 LA;26/06/2025;;
Redutor terno 6 LOA;27/01/2019;25/05/2020;superaquecimento
Redutor terno 6 LOA;25/05/2020;19/01/2024;preventiva
Redutor terno 6 LOA;19/01/2024;;
Esteira de cana LA;08/02/2019;07/05/2024;lascamento
Esteira de cana LA;07/05/2024;;
Esteira de cana LOA;27/01/2019;11/02/2021;preventiva
Esteira de cana LOA;11/02/2021;11/01/2023;preventiva
Esteira de cana LOA;11/01/2023;21/09/2025;desgaste
Esteira de cana LOA;21/09/2025;;
Esteira de bagaço LA;13/01/2019;18/08/2024;lascamento
Esteira de bagaço LA;18/08/2024;;
Esteira de bagaço LOA;26/03/2019;21/02/2024;preventiva
Esteira de bagaço LOA;21/02/2024;;
Exaustor LA;13/01/2019;11/07/2026;lascamento
Exaustor LA;11/07/2026;;
Exaustor LOA;18/02/2019;31/07/2022;lascamento
Exaustor LOA;31/07/2022;;
Bomba de caldo LA;17/03/2019;05/08/2024;desgaste
Bomba de caldo LA;05/08/2024;;
Bomba de caldo LOA;18/03/2019;17/07/2023;desgaste
Bomba de caldo LOA;17/07/2023;28/10/2025;desgaste
Bomba de caldo LOA;28/10/2025;;
