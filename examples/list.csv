time,contest,county,precinct,method,sent,decision,by,note
2026-11-04T02:40:00Z,Mayor,Alder,Harbor,mail,Ada 120 / Ben 260,accept,night desk,The clerk confirmed it
