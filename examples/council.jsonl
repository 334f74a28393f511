{"notice":"bins","paragraph":"day","event":"added","language":"en","text":"Bins are collected on Monday."}
{"notice":"bins","paragraph":"time","event":"added","language":"cy","text":"Rhowch nhw allan erbyn 7am."}
{"notice":"bins","paragraph":"day","event":"translated","from":"en","revision":1,"text":"Cesglir biniau ddydd Llun."}
{"notice":"bins","paragraph":"time","event":"translated","from":"cy","revision":1,"text":"put them out by 7am."}
{"notice":"bins","paragraph":"day","event":"proofread","language":"cy","revision":1}
{"notice":"bins","paragraph":"day","event":"proofread","language":"en","revision":1}
{"notice":"bins","paragraph":"time","event":"proofread","language":"cy","revision":1}
{"notice":"bins","paragraph":"time","event":"proofread","language":"en","revision":1}
{"notice":"bins","paragraph":"time","event":"edited","language":"en","revision":1,"change":"cosmetic","text":"Put them out by 7am."}
{"notice":"bins","paragraph":"day","event":"edited","language":"cy","revision":1,"change":"meaning","text":"Cesglir biniau ddydd Mawrth."}
{"notice":"bins","paragraph":"time","event":"edited","language":"en","revision":2,"change":"meaning","text":"Put them out by 6am."}
{"notice":"bins","paragraph":"time","event":"edited","language":"cy","revision":1,"change":"meaning","text":"Rhowch nhw allan erbyn 8am."}
{"notice":"bins","paragraph":"time","event":"translated","from":"en","revision":3,"text":"Rhowch nhw allan erbyn 6am."}
{"notice":"library","paragraph":"closed","event":"added","language":"en","text":"The library is closed. It reopens in May."}
{"notice":"library","paragraph":"closed","event":"split","language":"en","revision":1,"first":"The library is closed.","second":"It reopens in May.","into":"reopens"}
{"notice":"library","paragraph":"closed","event":"translated","from":"en","revision":2,"text":"Mae'r llyfrgell ar gau."}
