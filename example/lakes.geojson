{"type":"FeatureCollection","features":[
{"type":"Feature","properties":{"name":"Long Lake"},"geometry":{"type":"Polygon","coordinates":[[[-99.966,42.234],[-99.987,42.247],[-99.994,42.261],[-99.993,42.277],[-99.991,42.293],[-99.994,42.309],[-100.005,42.322],[-100.023,42.332],[-100.047,42.339],[-100.075,42.342],[-100.109,42.342],[-100.147,42.339],[-100.187,42.335],[-100.226,42.332],[-100.262,42.331],[-100.295,42.332],[-100.327,42.335],[-100.361,42.339],[-100.397,42.341],[-100.434,42.339],[-100.472,42.334],[-100.512,42.326],[-100.553,42.318],[-100.598,42.313],[-100.643,42.31],[-100.682,42.304],[-100.706,42.291],[-100.708,42.271],[-100.686,42.246],[-100.648,42.22],[-100.605,42.195],[-100.564,42.174],[-100.528,42.157],[-100.495,42.143],[-100.462,42.133],[-100.428,42.128],[-100.394,42.126],[-100.364,42.124],[-100.339,42.118],[-100.316,42.107],[-100.293,42.09],[-100.264,42.071],[-100.229,42.056],[-100.191,42.049],[-100.155,42.052],[-100.126,42.064],[-100.1,42.077],[-100.071,42.087],[-100.029,42.097],[-99.975,42.108],[-99.916,42.121],[-99.868,42.134],[-99.846,42.152],[-99.855,42.175],[-99.888,42.199],[-99.931,42.219],[-99.966,42.234]],[[-100.246,42.202],[-100.247,42.19],[-100.276,42.191],[-100.284,42.185],[-100.302,42.184],[-100.327,42.181],[-100.36,42.187],[-100.365,42.206],[-100.369,42.219],[-100.375,42.231],[-100.36,42.239],[-100.34,42.24],[-100.321,42.248],[-100.296,42.24],[-100.273,42.229],[-100.256,42.216],[-100.246,42.202]]]}},
{"type":"Feature","properties":{"name":"Mill Pond"},"geometry":{"type":"Polygon","coordinates":[[[-98.219,42.133],[-98.22,42.151],[-98.228,42.166],[-98.235,42.178],[-98.237,42.195],[-98.241,42.216],[-98.25,42.239],[-98.263,42.259],[-98.28,42.271],[-98.298,42.267],[-98.312,42.247],[-98.319,42.223],[-98.328,42.208],[-98.342,42.199],[-98.355,42.182],[-98.358,42.159],[-98.357,42.139],[-98.362,42.12],[-98.373,42.098],[-98.374,42.079],[-98.359,42.075],[-98.343,42.078],[-98.338,42.069],[-98.336,42.044],[-98.324,42.02],[-98.306,42.014],[-98.29,42.021],[-98.276,42.035],[-98.261,42.052],[-98.248,42.074],[-98.237,42.095],[-98.226,42.114],[-98.219,42.133]]]}}
]}
