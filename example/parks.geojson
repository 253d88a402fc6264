{"type":"FeatureCollection","features":[
{"type":"Feature","properties":{"name":"High Forest"},"geometry":{"type":"Polygon","coordinates":[[[-98.791,42.363],[-98.756,42.385],[-98.726,42.41],[-98.712,42.436],[-98.715,42.462],[-98.731,42.485],[-98.753,42.505],[-98.777,42.521],[-98.801,42.536],[-98.827,42.547],[-98.854,42.554],[-98.885,42.555],[-98.917,42.55],[-98.948,42.541],[-98.978,42.532],[-99.004,42.523],[-99.028,42.515],[-99.049,42.508],[-99.068,42.502],[-99.087,42.498],[-99.108,42.495],[-99.132,42.494],[-99.159,42.491],[-99.184,42.484],[-99.203,42.469],[-99.21,42.449],[-99.205,42.426],[-99.192,42.404],[-99.18,42.385],[-99.176,42.368],[-99.186,42.351],[-99.211,42.33],[-99.239,42.304],[-99.257,42.276],[-99.255,42.25],[-99.234,42.232],[-99.202,42.222],[-99.169,42.215],[-99.138,42.207],[-99.111,42.195],[-99.083,42.179],[-99.054,42.163],[-99.023,42.152],[-98.992,42.149],[-98.964,42.156],[-98.94,42.167],[-98.916,42.181],[-98.892,42.196],[-98.869,42.212],[-98.848,42.231],[-98.834,42.254],[-98.828,42.278],[-98.829,42.301],[-98.833,42.319],[-98.832,42.333],[-98.819,42.347],[-98.791,42.363]]]}},
{"type":"Feature","properties":{"name":"City Park"},"geometry":{"type":"Polygon","coordinates":[[[-99.869,41.922],[-99.833,41.934],[-99.797,41.943],[-99.825,41.98],[-99.847,42.016],[-99.917,41.994],[-99.894,41.958],[-99.869,41.922]]]}},
{"type":"Feature","properties":{"name":"South Prairie"},"geometry":{"type":"Polygon","coordinates":[[[-98.137,41.298],[-98.071,41.285],[-98.005,41.272],[-97.938,41.265],[-97.872,41.265],[-97.805,41.266],[-97.787,41.307],[-97.777,41.347],[-97.777,41.387],[-97.715,41.38],[-97.653,41.369],[-97.659,41.412],[-97.659,41.456],[-97.651,41.5],[-97.645,41.544],[-97.717,41.559],[-97.789,41.57],[-97.861,41.572],[-97.933,41.571],[-98.006,41.577],[-98.079,41.591],[-98.092,41.542],[-98.106,41.494],[-98.11,41.445],[-98.108,41.396],[-98.116,41.347],[-98.137,41.298]]]}}
]}
