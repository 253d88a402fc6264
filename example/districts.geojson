{"type":"FeatureCollection","features":[
{"type":"Feature","properties":{"name":"Ashbury"},"geometry":{"type":"Polygon","coordinates":[[[-98.759,41.555],[-98.832,41.525],[-98.872,41.469],[-98.9,41.413],[-98.839,41.397],[-98.779,41.387],[-98.718,41.386],[-98.653,41.437],[-98.582,41.484],[-98.582,41.505],[-98.64,41.524],[-98.698,41.537],[-98.759,41.555]]]}},
{"type":"Feature","properties":{"name":"Ashdale"},"geometry":{"type":"Polygon","coordinates":[[[-97.972,42.445],[-98.012,42.495],[-98.07,42.509],[-98.127,42.521],[-98.12,42.466],[-98.123,42.412],[-98.089,42.385],[-98.06,42.359],[-98.008,42.37],[-97.985,42.408],[-97.972,42.445]]]}},
{"type":"Feature","properties":{"name":"Ashfield"},"geometry":{"type":"Polygon","coordinates":[[[-98.666,42.532],[-98.633,42.488],[-98.593,42.446],[-98.556,42.403],[-98.532,42.362],[-98.483,42.356],[-98.434,42.353],[-98.388,42.377],[-98.343,42.397],[-98.306,42.441],[-98.283,42.481],[-98.266,42.519],[-98.244,42.557],[-98.212,42.598],[-98.228,42.648],[-98.297,42.667],[-98.367,42.686],[-98.439,42.698],[-98.489,42.664],[-98.542,42.626],[-98.598,42.594],[-98.656,42.569],[-98.666,42.532]]]}},
{"type":"Feature","properties":{"name":"Ashford"},"geometry":{"type":"Polygon","coordinates":[[[-100.726,42.731],[-100.788,42.733],[-100.852,42.724],[-100.915,42.708],[-100.98,42.692],[-100.983,42.649],[-100.996,42.606],[-101.008,42.563],[-100.935,42.598],[-100.859,42.633],[-100.784,42.661],[-100.713,42.678],[-100.726,42.731]]]}},
{"type":"Feature","properties":{"name":"Ashhaven"},"geometry":{"type":"Polygon","coordinates":[[[-98.747,41.728],[-98.75,41.669],[-98.747,41.612],[-98.759,41.555],[-98.698,41.537],[-98.64,41.524],[-98.582,41.505],[-98.525,41.553],[-98.477,41.597],[-98.446,41.642],[-98.428,41.689],[-98.408,41.739],[-98.475,41.736],[-98.543,41.74],[-98.611,41.744],[-98.679,41.739],[-98.747,41.728]]]}},
{"type":"Feature","properties":{"name":"Ashridge"},"geometry":{"type":"Polygon","coordinates":[[[-100.783,41.793],[-100.809,41.825],[-100.839,41.858],[-100.853,41.811],[-100.867,41.764],[-100.867,41.717],[-100.855,41.67],[-100.84,41.71],[-100.817,41.751],[-100.783,41.793]]]}},
{"type":"Feature","properties":{"name":"Ashwood"},"geometry":{"type":"Polygon","coordinates":[[[-98.659,42.029],[-98.68,42.033],[-98.733,42.001],[-98.778,41.963],[-98.816,41.921],[-98.85,41.882],[-98.826,41.834],[-98.817,41.785],[-98.783,41.755],[-98.747,41.728],[-98.679,41.739],[-98.611,41.744],[-98.543,41.74],[-98.475,41.736],[-98.408,41.739],[-98.365,41.764],[-98.373,41.811],[-98.38,41.859],[-98.434,41.888],[-98.496,41.919],[-98.559,41.954],[-98.614,41.991],[-98.659,42.029]]]}},
{"type":"Feature","properties":{"name":"Birchbrook"},"geometry":{"type":"Polygon","coordinates":[[[-97.041,41.715],[-97.062,41.774],[-97.058,41.832],[-97.052,41.891],[-97.06,41.95],[-97.068,42.009],[-97.121,42.014],[-97.173,42.013],[-97.215,41.951],[-97.249,41.889],[-97.289,41.831],[-97.337,41.777],[-97.377,41.728],[-97.397,41.679],[-97.353,41.639],[-97.312,41.599],[-97.257,41.614],[-97.203,41.636],[-97.149,41.665],[-97.096,41.694],[-97.041,41.715]]]}},
{"type":"Feature","properties":{"name":"Birchbury"},"geometry":{"type":"Polygon","coordinates":[[[-99.483,41.857],[-99.422,41.874],[-99.401,41.92],[-99.394,41.962],[-99.384,42.004],[-99.446,42.024],[-99.507,42.038],[-99.569,42.042],[-99.603,42.016],[-99.6,41.972],[-99.594,41.928],[-99.532,41.893],[-99.483,41.857]]]}},
{"type":"Feature","properties":{"name":"Birchdale"},"geometry":{"type":"Polygon","coordinates":[[[-99.915,42.794],[-99.982,42.788],[-100.049,42.777],[-100.117,42.757],[-100.184,42.738],[-100.252,42.731],[-100.254,42.719],[-100.203,42.666],[-100.166,42.615],[-100.147,42.566],[-100.075,42.578],[-100.002,42.592],[-99.93,42.597],[-99.858,42.596],[-99.812,42.638],[-99.781,42.683],[-99.826,42.719],[-99.874,42.756],[-99.915,42.794]]]}},
{"type":"Feature","properties":{"name":"Birchfield"},"geometry":{"type":"Polygon","coordinates":[[[-99.842,41.807],[-99.851,41.776],[-99.857,41.745],[-99.843,41.732],[-99.762,41.742],[-99.681,41.744],[-99.659,41.765],[-99.681,41.81],[-99.706,41.856],[-99.737,41.861],[-99.788,41.836],[-99.842,41.807]]]}},
{"type":"Feature","properties":{"name":"Birchford"},"geometry":{"type":"Polygon","coordinates":[[[-97.99,41.37],[-97.932,41.397],[-97.875,41.431],[-97.816,41.464],[-97.803,41.517],[-97.79,41.57],[-97.794,41.622],[-97.815,41.674],[-97.833,41.725],[-97.897,41.769],[-97.954,41.808],[-98.017,41.786],[-98.079,41.77],[-98.138,41.761],[-98.196,41.753],[-98.251,41.736],[-98.212,41.686],[-98.18,41.636],[-98.167,41.585],[-98.166,41.534],[-98.158,41.483],[-98.104,41.447],[-98.047,41.409],[-97.99,41.37]]]}},
{"type":"Feature","properties":{"name":"Birchgate"},"geometry":{"type":"Polygon","coordinates":[[[-99.429,41.418],[-99.448,41.469],[-99.451,41.521],[-99.439,41.573],[-99.431,41.624],[-99.436,41.625],[-99.499,41.617],[-99.562,41.606],[-99.626,41.599],[-99.686,41.573],[-99.747,41.549],[-99.767,41.502],[-99.771,41.455],[-99.759,41.407],[-99.692,41.378],[-99.627,41.347],[-99.561,41.367],[-99.495,41.394],[-99.429,41.418]]]}},
{"type":"Feature","properties":{"name":"Birchhaven"},"geometry":{"type":"Polygon","coordinates":[[[-100.197,41.992],[-100.165,41.978],[-100.121,41.983],[-100.077,41.992],[-100.068,42.045],[-100.062,42.098],[-100.123,42.082],[-100.184,42.076],[-100.19,42.034],[-100.197,41.992]]]}},
{"type":"Feature","properties":{"name":"Birchridge"},"geometry":{"type":"Polygon","coordinates":[[[-100.3,42.24],[-100.299,42.292],[-100.288,42.345],[-100.285,42.398],[-100.353,42.412],[-100.421,42.422],[-100.489,42.425],[-100.557,42.428],[-100.582,42.387],[-100.615,42.348],[-100.65,42.311],[-100.62,42.266],[-100.579,42.222],[-100.511,42.225],[-100.441,42.235],[-100.371,42.242],[-100.3,42.24]]]}},
{"type":"Feature","properties":{"name":"Birchton"},"geometry":{"type":"Polygon","coordinates":[[[-98.184,41.028],[-98.112,41.028],[-98.04,41.015],[-97.968,40.998],[-97.896,40.989],[-97.824,40.99],[-97.792,41.014],[-97.78,41.069],[-97.778,41.124],[-97.835,41.159],[-97.886,41.192],[-97.929,41.226],[-97.965,41.263],[-98.002,41.304],[-98.069,41.272],[-98.131,41.241],[-98.18,41.206],[-98.215,41.163],[-98.197,41.118],[-98.186,41.073],[-98.184,41.028]]]}},
{"type":"Feature","properties":{"name":"Birchwood"},"geometry":{"type":"Polygon","coordinates":[[[-97.855,42.203],[-97.879,42.261],[-97.89,42.32],[-97.963,42.33],[-98.002,42.301],[-98.037,42.271],[-98.029,42.251],[-97.972,42.24],[-97.915,42.224],[-97.857,42.202],[-97.855,42.203]]]}},
{"type":"Feature","properties":{"name":"Cedarbrook"},"geometry":{"type":"Polygon","coordinates":[[[-97.681,42.351],[-97.667,42.298],[-97.657,42.246],[-97.634,42.194],[-97.58,42.173],[-97.527,42.213],[-97.472,42.246],[-97.412,42.276],[-97.351,42.31],[-97.294,42.353],[-97.311,42.386],[-97.337,42.419],[-97.413,42.423],[-97.49,42.439],[-97.566,42.456],[-97.599,42.424],[-97.636,42.388],[-97.681,42.351]]]}},
{"type":"Feature","properties":{"name":"Cedarbury"},"geometry":{"type":"Polygon","coordinates":[[[-100.591,42.61],[-100.596,42.564],[-100.594,42.519],[-100.579,42.473],[-100.557,42.428],[-100.489,42.425],[-100.421,42.422],[-100.353,42.412],[-100.285,42.398],[-100.241,42.414],[-100.197,42.434],[-100.19,42.478],[-100.172,42.522],[-100.147,42.566],[-100.166,42.615],[-100.203,42.666],[-100.254,42.719],[-100.311,42.704],[-100.372,42.688],[-100.438,42.665],[-100.512,42.635],[-100.591,42.61]]]}},
{"type":"Feature","properties":{"name":"Cedardale"},"geometry":{"type":"Polygon","coordinates":[[[-99.066,42.346],[-98.986,42.363],[-98.914,42.391],[-98.85,42.43],[-98.789,42.471],[-98.729,42.504],[-98.666,42.532],[-98.656,42.569],[-98.703,42.611],[-98.758,42.653],[-98.823,42.694],[-98.883,42.681],[-98.943,42.664],[-99.004,42.655],[-99.065,42.656],[-99.127,42.664],[-99.168,42.628],[-99.221,42.586],[-99.195,42.541],[-99.16,42.494],[-99.121,42.445],[-99.087,42.396],[-99.066,42.346]]]}},
{"type":"Feature","properties":{"name":"Cedarfield"},"geometry":{"type":"Polygon","coordinates":[[[-101.008,42.563],[-101.009,42.522],[-100.998,42.482],[-100.982,42.442],[-100.933,42.413],[-100.89,42.386],[-100.85,42.358],[-100.81,42.327],[-100.757,42.327],[-100.704,42.321],[-100.65,42.311],[-100.615,42.348],[-100.582,42.387],[-100.557,42.428],[-100.579,42.473],[-100.594,42.519],[-100.596,42.564],[-100.591,42.61],[-100.651,42.642],[-100.713,42.678],[-100.784,42.661],[-100.859,42.633],[-100.935,42.598],[-101.008,42.563]]]}},
{"type":"Feature","properties":{"name":"Cedarford"},"geometry":{"type":"Polygon","coordinates":[[[-100.221,41.579],[-100.259,41.621],[-100.303,41.66],[-100.362,41.659],[-100.42,41.661],[-100.479,41.67],[-100.508,41.624],[-100.544,41.581],[-100.589,41.536],[-100.532,41.514],[-100.474,41.493],[-100.416,41.479],[-100.358,41.473],[-100.313,41.51],[-100.266,41.546],[-100.221,41.579]]]}},
{"type":"Feature","properties":{"name":"Cedargate"},"geometry":{"type":"Polygon","coordinates":[[[-99.89,42.201],[-99.872,42.233],[-99.845,42.265],[-99.878,42.31],[-99.902,42.354],[-99.93,42.398],[-100.005,42.381],[-100.047,42.328],[-100.087,42.273],[-100.112,42.218],[-100.085,42.198],[-100.021,42.204],[-99.957,42.206],[-99.893,42.2],[-99.89,42.201]]]}},
{"type":"Feature","properties":{"name":"Cedarhaven"},"geometry":{"type":"Polygon","coordinates":[[[-100.236,41.852],[-100.257,41.828],[-100.25,41.794],[-100.247,41.761],[-100.186,41.755],[-100.124,41.746],[-100.062,41.74],[-100.031,41.78],[-100.055,41.819],[-100.09,41.86],[-100.162,41.857],[-100.236,41.852]]]}},
{"type":"Feature","properties":{"name":"Cedarridge"},"geometry":{"type":"Polygon","coordinates":[[[-97.173,42.013],[-97.207,42.038],[-97.28,42.025],[-97.353,42.022],[-97.426,42.028],[-97.499,42.035],[-97.572,42.034],[-97.594,42.017],[-97.604,41.962],[-97.594,41.907],[-97.58,41.851],[-97.577,41.796],[-97.578,41.741],[-97.522,41.723],[-97.461,41.703],[-97.397,41.679],[-97.377,41.728],[-97.337,41.777],[-97.289,41.831],[-97.249,41.889],[-97.215,41.951],[-97.173,42.013]]]}},
{"type":"Feature","properties":{"name":"Cedarton"},"geometry":{"type":"Polygon","coordinates":[[[-100.709,41.009],[-100.632,41.005],[-100.554,41.007],[-100.477,41.003],[-100.4,40.989],[-100.323,40.973],[-100.247,40.969],[-100.17,40.977],[-100.17,41.034],[-100.194,41.091],[-100.232,41.149],[-100.257,41.206],[-100.32,41.203],[-100.382,41.21],[-100.444,41.224],[-100.507,41.238],[-100.544,41.199],[-100.573,41.155],[-100.603,41.109],[-100.646,41.064],[-100.704,41.023],[-100.709,41.009]]]}},
{"type":"Feature","properties":{"name":"Cedarwood"},"geometry":{"type":"Polygon","coordinates":[[[-100.706,41.505],[-100.74,41.539],[-100.771,41.573],[-100.806,41.607],[-100.846,41.642],[-100.837,41.591],[-100.838,41.54],[-100.833,41.489],[-100.809,41.437],[-100.776,41.386],[-100.737,41.403],[-100.699,41.423],[-100.708,41.464],[-100.706,41.505]]]}},
{"type":"Feature","properties":{"name":"Claybrook"},"geometry":{"type":"Polygon","coordinates":[[[-97.294,42.353],[-97.351,42.31],[-97.412,42.276],[-97.472,42.246],[-97.527,42.213],[-97.58,42.173],[-97.565,42.127],[-97.563,42.08],[-97.572,42.034],[-97.499,42.035],[-97.426,42.028],[-97.353,42.022],[-97.28,42.025],[-97.207,42.038],[-97.181,42.092],[-97.167,42.146],[-97.172,42.201],[-97.184,42.254],[-97.186,42.308],[-97.239,42.331],[-97.294,42.353]]]}},
{"type":"Feature","properties":{"name":"Claybury"},"geometry":{"type":"Polygon","coordinates":[[[-99.706,41.856],[-99.665,41.885],[-99.632,41.918],[-99.685,41.938],[-99.739,41.961],[-99.795,41.939],[-99.794,41.927],[-99.762,41.894],[-99.737,41.861],[-99.706,41.856]]]}},
{"type":"Feature","properties":{"name":"Claydale"},"geometry":{"type":"Polygon","coordinates":[[[-100.197,42.434],[-100.241,42.414],[-100.285,42.398],[-100.288,42.345],[-100.299,42.292],[-100.3,42.24],[-100.274,42.217],[-100.22,42.211],[-100.166,42.211],[-100.112,42.218],[-100.087,42.273],[-100.047,42.328],[-100.005,42.381],[-100.065,42.397],[-100.13,42.412],[-100.197,42.434]]]}},
{"type":"Feature","properties":{"name":"Clayfield"},"geometry":{"type":"Polygon","coordinates":[[[-98.008,42.37],[-98.06,42.359],[-98.089,42.327],[-98.117,42.296],[-98.078,42.283],[-98.037,42.271],[-98.002,42.301],[-97.963,42.33],[-98.008,42.37]]]}},
{"type":"Feature","properties":{"name":"Clayford"},"geometry":{"type":"Polygon","coordinates":[[[-100.184,42.076],[-100.123,42.082],[-100.062,42.098],[-100.06,42.099],[-100.07,42.149],[-100.085,42.198],[-100.112,42.218],[-100.166,42.211],[-100.22,42.211],[-100.274,42.217],[-100.268,42.176],[-100.259,42.134],[-100.219,42.105],[-100.184,42.076]]]}},
{"type":"Feature","properties":{"name":"Claygate"},"geometry":{"type":"Polygon","coordinates":[[[-97.634,42.194],[-97.708,42.186],[-97.781,42.19],[-97.855,42.203],[-97.857,42.202],[-97.888,42.163],[-97.93,42.122],[-97.928,42.075],[-97.925,42.028],[-97.91,41.98],[-97.834,41.979],[-97.756,41.98],[-97.676,41.993],[-97.594,42.017],[-97.572,42.034],[-97.563,42.08],[-97.565,42.127],[-97.58,42.173],[-97.634,42.194]]]}},
{"type":"Feature","properties":{"name":"Clayhaven"},"geometry":{"type":"Polygon","coordinates":[[[-99.718,41.021],[-99.66,41.028],[-99.601,41.026],[-99.543,41.02],[-99.543,41.074],[-99.564,41.129],[-99.597,41.183],[-99.618,41.238],[-99.623,41.292],[-99.627,41.347],[-99.692,41.378],[-99.759,41.407],[-99.815,41.383],[-99.871,41.35],[-99.927,41.314],[-99.986,41.286],[-99.95,41.239],[-99.909,41.194],[-99.854,41.15],[-99.794,41.108],[-99.747,41.065],[-99.718,41.021]]]}},
{"type":"Feature","properties":{"name":"Clayridge"},"geometry":{"type":"Polygon","coordinates":[[[-99.556,42.483],[-99.628,42.482],[-99.7,42.472],[-99.772,42.465],[-99.844,42.465],[-99.885,42.432],[-99.93,42.398],[-99.902,42.354],[-99.878,42.31],[-99.845,42.265],[-99.771,42.271],[-99.696,42.285],[-99.653,42.33],[-99.602,42.372],[-99.552,42.411],[-99.55,42.447],[-99.556,42.483]]]}},
{"type":"Feature","properties":{"name":"Clayton"},"geometry":{"type":"Polygon","coordinates":[[[-99.569,42.042],[-99.507,42.038],[-99.446,42.024],[-99.384,42.004],[-99.367,42.008],[-99.36,42.041],[-99.348,42.075],[-99.381,42.123],[-99.424,42.172],[-99.48,42.182],[-99.536,42.187],[-99.592,42.183],[-99.579,42.136],[-99.575,42.089],[-99.569,42.042]]]}},
{"type":"Feature","properties":{"name":"Claywood"},"geometry":{"type":"Polygon","coordinates":[[[-98.127,42.521],[-98.173,42.559],[-98.212,42.598],[-98.244,42.557],[-98.266,42.519],[-98.283,42.481],[-98.306,42.441],[-98.343,42.397],[-98.277,42.391],[-98.212,42.377],[-98.165,42.393],[-98.123,42.412],[-98.12,42.466],[-98.127,42.521]]]}},
{"type":"Feature","properties":{"name":"Elmbrook"},"geometry":{"type":"Polygon","coordinates":[[[-99.51,41.824],[-99.483,41.857],[-99.532,41.893],[-99.594,41.928],[-99.632,41.918],[-99.665,41.885],[-99.706,41.856],[-99.681,41.81],[-99.659,41.765],[-99.584,41.792],[-99.51,41.824]]]}},
{"type":"Feature","properties":{"name":"Elmbury"},"geometry":{"type":"Polygon","coordinates":[[[-97.792,41.014],[-97.74,41.051],[-97.692,41.082],[-97.648,41.11],[-97.599,41.141],[-97.66,41.135],[-97.72,41.131],[-97.778,41.124],[-97.78,41.069],[-97.792,41.014]]]}},
{"type":"Feature","properties":{"name":"Elmdale"},"geometry":{"type":"Polygon","coordinates":[[[-98.154,42.816],[-98.22,42.814],[-98.286,42.813],[-98.352,42.818],[-98.417,42.827],[-98.483,42.831],[-98.477,42.787],[-98.458,42.742],[-98.439,42.698],[-98.367,42.686],[-98.297,42.667],[-98.228,42.648],[-98.176,42.685],[-98.13,42.726],[-98.147,42.771],[-98.154,42.816]]]}},
{"type":"Feature","properties":{"name":"Elmfield"},"geometry":{"type":"Polygon","coordinates":[[[-97.769,42.667],[-97.802,42.651],[-97.821,42.605],[-97.846,42.561],[-97.865,42.519],[-97.831,42.472],[-97.79,42.425],[-97.757,42.379],[-97.718,42.363],[-97.681,42.351],[-97.636,42.388],[-97.599,42.424],[-97.566,42.456],[-97.62,42.5],[-97.662,42.542],[-97.695,42.584],[-97.727,42.625],[-97.769,42.667]]]}},
{"type":"Feature","properties":{"name":"Elmgate"},"geometry":{"type":"Polygon","coordinates":[[[-98.454,41.396],[-98.5,41.426],[-98.544,41.456],[-98.582,41.484],[-98.653,41.437],[-98.718,41.386],[-98.729,41.332],[-98.75,41.279],[-98.712,41.244],[-98.669,41.211],[-98.612,41.177],[-98.575,41.201],[-98.551,41.252],[-98.512,41.3],[-98.477,41.348],[-98.454,41.396]]]}},
{"type":"Feature","properties":{"name":"Elmhaven"},"geometry":{"type":"Polygon","coordinates":[[[-98.355,42.186],[-98.428,42.142],[-98.505,42.096],[-98.583,42.059],[-98.659,42.029],[-98.614,41.991],[-98.559,41.954],[-98.496,41.919],[-98.434,41.888],[-98.38,41.859],[-98.349,41.913],[-98.326,41.964],[-98.297,42.008],[-98.252,42.047],[-98.248,42.071],[-98.279,42.113],[-98.313,42.152],[-98.355,42.186]]]}},
{"type":"Feature","properties":{"name":"Elmridge"},"geometry":{"type":"Polygon","coordinates":[[[-97.561,41.166],[-97.493,41.212],[-97.418,41.262],[-97.348,41.31],[-97.289,41.352],[-97.242,41.389],[-97.2,41.428],[-97.244,41.453],[-97.285,41.48],[-97.322,41.507],[-97.374,41.482],[-97.424,41.452],[-97.472,41.418],[-97.472,41.367],[-97.478,41.316],[-97.501,41.265],[-97.534,41.215],[-97.561,41.166]]]}},
{"type":"Feature","properties":{"name":"Elmton"},"geometry":{"type":"Polygon","coordinates":[[[-100.05,41.539],[-100.105,41.575],[-100.163,41.578],[-100.221,41.579],[-100.266,41.546],[-100.313,41.51],[-100.358,41.473],[-100.34,41.426],[-100.307,41.379],[-100.269,41.332],[-100.241,41.286],[-100.224,41.239],[-100.156,41.263],[-100.089,41.279],[-100.022,41.292],[-100.037,41.341],[-100.059,41.39],[-100.073,41.44],[-100.067,41.489],[-100.05,41.539]]]}},
{"type":"Feature","properties":{"name":"Fairbrook"},"geometry":{"type":"Polygon","coordinates":[[[-98.06,42.359],[-98.089,42.385],[-98.123,42.412],[-98.165,42.393],[-98.212,42.377],[-98.193,42.329],[-98.171,42.282],[-98.117,42.296],[-98.089,42.327],[-98.06,42.359]]]}},
{"type":"Feature","properties":{"name":"Fairbury"},"geometry":{"type":"Polygon","coordinates":[[[-99.903,41.878],[-99.848,41.906],[-99.794,41.927],[-99.795,41.939],[-99.837,41.971],[-99.876,42.003],[-99.923,41.981],[-99.928,41.943],[-99.931,41.905],[-99.903,41.878]]]}},
{"type":"Feature","properties":{"name":"Fairdale"},"geometry":{"type":"Polygon","coordinates":[[[-98.002,41.304],[-97.993,41.337],[-97.99,41.37],[-98.047,41.409],[-98.104,41.447],[-98.158,41.483],[-98.233,41.466],[-98.307,41.439],[-98.381,41.413],[-98.454,41.396],[-98.477,41.348],[-98.512,41.3],[-98.551,41.252],[-98.575,41.201],[-98.504,41.192],[-98.433,41.178],[-98.361,41.169],[-98.288,41.166],[-98.215,41.163],[-98.18,41.206],[-98.131,41.241],[-98.069,41.272],[-98.002,41.304]]]}},
{"type":"Feature","properties":{"name":"Fairfield"},"geometry":{"type":"Polygon","coordinates":[[[-99.844,42.465],[-99.858,42.509],[-99.862,42.553],[-99.858,42.596],[-99.93,42.597],[-100.002,42.592],[-100.075,42.578],[-100.147,42.566],[-100.172,42.522],[-100.19,42.478],[-100.197,42.434],[-100.13,42.412],[-100.065,42.397],[-100.005,42.381],[-99.93,42.398],[-99.885,42.432],[-99.844,42.465]]]}},
{"type":"Feature","properties":{"name":"Fairford"},"geometry":{"type":"Polygon","coordinates":[[[-100.021,41.909],[-99.976,41.906],[-99.931,41.905],[-99.928,41.943],[-99.923,41.981],[-99.99,42.002],[-100.044,41.98],[-100.034,41.945],[-100.021,41.909]]]}},
{"type":"Feature","properties":{"name":"Fairgate"},"geometry":{"type":"Polygon","coordinates":[[[-100.062,41.74],[-100.054,41.701],[-99.989,41.711],[-99.923,41.729],[-99.857,41.745],[-99.851,41.776],[-99.842,41.807],[-99.873,41.827],[-99.907,41.846],[-99.967,41.81],[-100.031,41.78],[-100.062,41.74]]]}},
{"type":"Feature","properties":{"name":"Fairhaven"},"geometry":{"type":"Polygon","coordinates":[[[-97.839,42.362],[-97.796,42.369],[-97.757,42.379],[-97.79,42.425],[-97.831,42.472],[-97.865,42.519],[-97.916,42.515],[-97.964,42.509],[-98.012,42.495],[-97.972,42.445],[-97.902,42.407],[-97.839,42.362]]]}},
{"type":"Feature","properties":{"name":"Fairridge"},"geometry":{"type":"Polygon","coordinates":[[[-99.781,42.683],[-99.812,42.638],[-99.858,42.596],[-99.862,42.553],[-99.858,42.509],[-99.844,42.465],[-99.772,42.465],[-99.7,42.472],[-99.628,42.482],[-99.556,42.483],[-99.523,42.523],[-99.485,42.561],[-99.439,42.597],[-99.462,42.637],[-99.489,42.676],[-99.527,42.715],[-99.59,42.717],[-99.653,42.709],[-99.717,42.695],[-99.781,42.683]]]}},
{"type":"Feature","properties":{"name":"Fairton"},"geometry":{"type":"Polygon","coordinates":[[[-98.832,41.525],[-98.895,41.546],[-98.959,41.567],[-99.025,41.584],[-99.091,41.595],[-99.116,41.54],[-99.15,41.485],[-99.173,41.431],[-99.103,41.411],[-99.03,41.392],[-98.957,41.366],[-98.929,41.39],[-98.9,41.413],[-98.872,41.469],[-98.832,41.525]]]}},
{"type":"Feature","properties":{"name":"Fairwood"},"geometry":{"type":"Polygon","coordinates":[[[-100.89,42.172],[-100.871,42.125],[-100.868,42.077],[-100.8,42.075],[-100.732,42.074],[-100.664,42.064],[-100.625,42.096],[-100.593,42.126],[-100.571,42.155],[-100.557,42.187],[-100.579,42.222],[-100.62,42.266],[-100.65,42.311],[-100.704,42.321],[-100.757,42.327],[-100.81,42.327],[-100.848,42.276],[-100.87,42.223],[-100.89,42.172]]]}},
{"type":"Feature","properties":{"name":"Glenbrook"},"geometry":{"type":"Polygon","coordinates":[[[-99.422,41.874],[-99.366,41.839],[-99.312,41.799],[-99.259,41.76],[-99.202,41.725],[-99.181,41.784],[-99.164,41.844],[-99.17,41.904],[-99.239,41.935],[-99.306,41.969],[-99.367,42.008],[-99.384,42.004],[-99.394,41.962],[-99.401,41.92],[-99.422,41.874]]]}},
{"type":"Feature","properties":{"name":"Glenbury"},"geometry":{"type":"Polygon","coordinates":[[[-97.958,41.911],[-97.951,41.86],[-97.954,41.808],[-97.897,41.769],[-97.833,41.725],[-97.771,41.72],[-97.707,41.716],[-97.643,41.723],[-97.578,41.741],[-97.577,41.796],[-97.58,41.851],[-97.594,41.907],[-97.604,41.962],[-97.594,42.017],[-97.676,41.993],[-97.756,41.98],[-97.834,41.979],[-97.91,41.98],[-97.937,41.947],[-97.958,41.911]]]}},
{"type":"Feature","properties":{"name":"Glendale"},"geometry":{"type":"Polygon","coordinates":[[[-97.068,42.009],[-97.058,42.063],[-97.04,42.117],[-97.037,42.171],[-97.055,42.225],[-97.075,42.279],[-97.082,42.332],[-97.134,42.324],[-97.186,42.308],[-97.184,42.254],[-97.172,42.201],[-97.167,42.146],[-97.181,42.092],[-97.207,42.038],[-97.173,42.013],[-97.121,42.014],[-97.068,42.009]]]}},
{"type":"Feature","properties":{"name":"Glenfield"},"geometry":{"type":"Polygon","coordinates":[[[-100.165,41.978],[-100.126,41.926],[-100.083,41.875],[-100.051,41.89],[-100.021,41.909],[-100.034,41.945],[-100.044,41.98],[-100.077,41.992],[-100.121,41.983],[-100.165,41.978]]]}},
{"type":"Feature","properties":{"name":"Glenford"},"geometry":{"type":"Polygon","coordinates":[[[-99.202,41.725],[-99.259,41.76],[-99.312,41.799],[-99.366,41.839],[-99.422,41.874],[-99.483,41.857],[-99.51,41.824],[-99.501,41.775],[-99.481,41.726],[-99.454,41.676],[-99.436,41.625],[-99.431,41.624],[-99.362,41.641],[-99.297,41.65],[-99.235,41.657],[-99.174,41.672],[-99.202,41.725]]]}},
{"type":"Feature","properties":{"name":"Glengate"},"geometry":{"type":"Polygon","coordinates":[[[-99.348,42.075],[-99.28,42.092],[-99.212,42.116],[-99.145,42.136],[-99.08,42.146],[-99.067,42.183],[-99.05,42.22],[-99.067,42.279],[-99.072,42.338],[-99.153,42.333],[-99.233,42.319],[-99.313,42.3],[-99.391,42.286],[-99.412,42.247],[-99.42,42.209],[-99.424,42.172],[-99.381,42.123],[-99.348,42.075]]]}},
{"type":"Feature","properties":{"name":"Glenhaven"},"geometry":{"type":"Polygon","coordinates":[[[-99.739,41.961],[-99.747,41.99],[-99.751,42.019],[-99.805,42.028],[-99.859,42.036],[-99.876,42.003],[-99.837,41.971],[-99.795,41.939],[-99.739,41.961]]]}},
{"type":"Feature","properties":{"name":"Glenridge"},"geometry":{"type":"Polygon","coordinates":[[[-100.982,42.442],[-100.968,42.388],[-100.964,42.334],[-100.954,42.28],[-100.925,42.226],[-100.89,42.172],[-100.87,42.223],[-100.848,42.276],[-100.81,42.327],[-100.85,42.358],[-100.89,42.386],[-100.933,42.413],[-100.982,42.442]]]}},
{"type":"Feature","properties":{"name":"Glenton"},"geometry":{"type":"Polygon","coordinates":[[[-99.236,42.855],[-99.296,42.868],[-99.356,42.872],[-99.416,42.872],[-99.479,42.866],[-99.541,42.866],[-99.548,42.815],[-99.538,42.765],[-99.527,42.715],[-99.489,42.676],[-99.462,42.637],[-99.439,42.597],[-99.366,42.587],[-99.293,42.586],[-99.221,42.586],[-99.168,42.628],[-99.127,42.664],[-99.158,42.712],[-99.195,42.76],[-99.222,42.807],[-99.236,42.855]]]}},
{"type":"Feature","properties":{"name":"Glenwood"},"geometry":{"type":"Polygon","coordinates":[[[-100.699,41.423],[-100.737,41.403],[-100.776,41.386],[-100.75,41.334],[-100.741,41.283],[-100.738,41.231],[-100.725,41.179],[-100.705,41.127],[-100.695,41.075],[-100.704,41.023],[-100.646,41.064],[-100.603,41.109],[-100.573,41.155],[-100.544,41.199],[-100.507,41.238],[-100.544,41.288],[-100.585,41.335],[-100.638,41.379],[-100.699,41.423]]]}},
{"type":"Feature","properties":{"name":"Hazelbrook"},"geometry":{"type":"Polygon","coordinates":[[[-97.89,42.32],[-97.839,42.362],[-97.902,42.407],[-97.972,42.445],[-97.985,42.408],[-98.008,42.37],[-97.963,42.33],[-97.89,42.32]]]}},
{"type":"Feature","properties":{"name":"Hazelbury"},"geometry":{"type":"Polygon","coordinates":[[[-97.634,42.194],[-97.657,42.246],[-97.667,42.298],[-97.681,42.351],[-97.718,42.363],[-97.757,42.379],[-97.796,42.369],[-97.839,42.362],[-97.89,42.32],[-97.879,42.261],[-97.855,42.203],[-97.781,42.19],[-97.708,42.186],[-97.634,42.194]]]}},
{"type":"Feature","properties":{"name":"Hazeldale"},"geometry":{"type":"Polygon","coordinates":[[[-99.472,41.014],[-99.404,41.016],[-99.336,41.02],[-99.269,41.017],[-99.201,41.003],[-99.134,40.986],[-99.068,40.977],[-99.001,40.978],[-98.986,41.026],[-98.983,41.073],[-98.991,41.121],[-99.039,41.157],[-99.115,41.169],[-99.19,41.188],[-99.263,41.219],[-99.3,41.194],[-99.328,41.166],[-99.352,41.132],[-99.382,41.093],[-99.422,41.052],[-99.472,41.014]]]}},
{"type":"Feature","properties":{"name":"Hazelfield"},"geometry":{"type":"Polygon","coordinates":[[[-99.933,42.094],[-99.899,42.076],[-99.865,42.057],[-99.824,42.089],[-99.784,42.121],[-99.834,42.161],[-99.89,42.201],[-99.893,42.2],[-99.907,42.149],[-99.933,42.094]]]}},
{"type":"Feature","properties":{"name":"Hazelgate"},"geometry":{"type":"Polygon","coordinates":[[[-97.17,42.612],[-97.167,42.658],[-97.173,42.705],[-97.185,42.752],[-97.254,42.754],[-97.324,42.748],[-97.331,42.713],[-97.338,42.677],[-97.31,42.64],[-97.289,42.603],[-97.229,42.611],[-97.17,42.612]]]}},
{"type":"Feature","properties":{"name":"Hazelhaven"},"geometry":{"type":"Polygon","coordinates":[[[-100.257,41.828],[-100.323,41.818],[-100.39,41.81],[-100.457,41.81],[-100.525,41.818],[-100.516,41.768],[-100.504,41.719],[-100.479,41.67],[-100.42,41.661],[-100.362,41.659],[-100.303,41.66],[-100.282,41.711],[-100.247,41.761],[-100.25,41.794],[-100.257,41.828]]]}},
{"type":"Feature","properties":{"name":"Hazelton"},"geometry":{"type":"Polygon","coordinates":[[[-98.171,42.282],[-98.192,42.259],[-98.136,42.219],[-98.078,42.182],[-98.054,42.216],[-98.029,42.251],[-98.037,42.271],[-98.078,42.283],[-98.117,42.296],[-98.171,42.282]]]}},
{"type":"Feature","properties":{"name":"Hazelwood"},"geometry":{"type":"Polygon","coordinates":[[[-99.146,41.661],[-99.116,41.628],[-99.091,41.595],[-99.025,41.584],[-98.959,41.567],[-98.895,41.546],[-98.832,41.525],[-98.759,41.555],[-98.747,41.612],[-98.75,41.669],[-98.747,41.728],[-98.783,41.755],[-98.817,41.785],[-98.884,41.757],[-98.952,41.739],[-99.019,41.72],[-99.083,41.693],[-99.146,41.661]]]}},
{"type":"Feature","properties":{"name":"Ironbury"},"geometry":{"type":"Polygon","coordinates":[[[-100.303,41.66],[-100.259,41.621],[-100.221,41.579],[-100.163,41.578],[-100.105,41.575],[-100.086,41.616],[-100.073,41.658],[-100.054,41.701],[-100.062,41.74],[-100.124,41.746],[-100.186,41.755],[-100.247,41.761],[-100.282,41.711],[-100.303,41.66]]]}},
{"type":"Feature","properties":{"name":"Irondale"},"geometry":{"type":"Polygon","coordinates":[[[-99.091,41.595],[-99.116,41.628],[-99.146,41.661],[-99.174,41.672],[-99.235,41.657],[-99.297,41.65],[-99.362,41.641],[-99.431,41.624],[-99.439,41.573],[-99.451,41.521],[-99.448,41.469],[-99.429,41.418],[-99.367,41.392],[-99.306,41.361],[-99.264,41.38],[-99.221,41.403],[-99.173,41.431],[-99.15,41.485],[-99.116,41.54],[-99.091,41.595]]]}},
{"type":"Feature","properties":{"name":"Ironfield"},"geometry":{"type":"Polygon","coordinates":[[[-100.38,42.003],[-100.338,41.987],[-100.294,41.97],[-100.246,41.983],[-100.197,41.992],[-100.19,42.034],[-100.184,42.076],[-100.219,42.105],[-100.259,42.134],[-100.299,42.119],[-100.342,42.099],[-100.388,42.076],[-100.384,42.039],[-100.38,42.003]]]}},
{"type":"Feature","properties":{"name":"Ironford"},"geometry":{"type":"Polygon","coordinates":[[[-99.958,42.086],[-99.933,42.094],[-99.907,42.149],[-99.893,42.2],[-99.957,42.206],[-100.021,42.204],[-100.085,42.198],[-100.07,42.149],[-100.06,42.099],[-100.008,42.092],[-99.958,42.086]]]}},
{"type":"Feature","properties":{"name":"Irongate"},"geometry":{"type":"Polygon","coordinates":[[[-99.747,41.549],[-99.788,41.569],[-99.829,41.585],[-99.872,41.596],[-99.931,41.574],[-99.991,41.553],[-100.05,41.539],[-100.067,41.489],[-100.073,41.44],[-100.059,41.39],[-100.037,41.341],[-100.022,41.292],[-99.986,41.286],[-99.927,41.314],[-99.871,41.35],[-99.815,41.383],[-99.759,41.407],[-99.771,41.455],[-99.767,41.502],[-99.747,41.549]]]}},
{"type":"Feature","properties":{"name":"Ironhaven"},"geometry":{"type":"Polygon","coordinates":[[[-97.754,42.755],[-97.835,42.756],[-97.915,42.766],[-97.995,42.788],[-98.075,42.809],[-98.154,42.816],[-98.147,42.771],[-98.13,42.726],[-98.064,42.721],[-97.998,42.705],[-97.933,42.683],[-97.867,42.663],[-97.802,42.651],[-97.769,42.667],[-97.744,42.704],[-97.754,42.755]]]}},
{"type":"Feature","properties":{"name":"Ironridge"},"geometry":{"type":"Polygon","coordinates":[[[-97.93,42.122],[-98.001,42.131],[-98.072,42.137],[-98.129,42.111],[-98.189,42.09],[-98.248,42.071],[-98.252,42.047],[-98.2,42.015],[-98.143,41.984],[-98.083,41.958],[-98.021,41.935],[-97.958,41.911],[-97.937,41.947],[-97.91,41.98],[-97.925,42.028],[-97.928,42.075],[-97.93,42.122]]]}},
{"type":"Feature","properties":{"name":"Ironton"},"geometry":{"type":"Polygon","coordinates":[[[-100.868,42.077],[-100.867,42.022],[-100.856,41.968],[-100.839,41.913],[-100.839,41.858],[-100.809,41.825],[-100.783,41.793],[-100.708,41.82],[-100.634,41.84],[-100.563,41.851],[-100.551,41.885],[-100.548,41.918],[-100.592,41.968],[-100.632,42.017],[-100.664,42.064],[-100.732,42.074],[-100.8,42.075],[-100.868,42.077]]]}},
{"type":"Feature","properties":{"name":"Millbrook"},"geometry":{"type":"Polygon","coordinates":[[[-97.397,41.679],[-97.461,41.703],[-97.522,41.723],[-97.578,41.741],[-97.643,41.723],[-97.707,41.716],[-97.771,41.72],[-97.833,41.725],[-97.815,41.674],[-97.794,41.622],[-97.79,41.57],[-97.803,41.517],[-97.816,41.464],[-97.748,41.453],[-97.679,41.435],[-97.61,41.419],[-97.541,41.413],[-97.472,41.418],[-97.424,41.452],[-97.374,41.482],[-97.322,41.507],[-97.311,41.553],[-97.312,41.599],[-97.353,41.639],[-97.397,41.679]]]}},
{"type":"Feature","properties":{"name":"Milldale"},"geometry":{"type":"Polygon","coordinates":[[[-100.548,41.918],[-100.551,41.885],[-100.563,41.851],[-100.525,41.818],[-100.457,41.81],[-100.39,41.81],[-100.323,41.818],[-100.257,41.828],[-100.236,41.852],[-100.261,41.911],[-100.294,41.97],[-100.338,41.987],[-100.38,42.003],[-100.438,41.966],[-100.493,41.937],[-100.548,41.918]]]}},
{"type":"Feature","properties":{"name":"Millfield"},"geometry":{"type":"Polygon","coordinates":[[[-97.324,42.748],[-97.396,42.735],[-97.468,42.727],[-97.54,42.73],[-97.611,42.742],[-97.683,42.752],[-97.754,42.755],[-97.744,42.704],[-97.677,42.7],[-97.609,42.69],[-97.541,42.676],[-97.473,42.667],[-97.406,42.668],[-97.338,42.677],[-97.331,42.713],[-97.324,42.748]]]}},
{"type":"Feature","properties":{"name":"Millford"},"geometry":{"type":"Polygon","coordinates":[[[-98.434,42.353],[-98.483,42.356],[-98.532,42.362],[-98.591,42.317],[-98.653,42.276],[-98.706,42.235],[-98.748,42.192],[-98.715,42.139],[-98.694,42.086],[-98.68,42.033],[-98.659,42.029],[-98.583,42.059],[-98.505,42.096],[-98.428,42.142],[-98.355,42.186],[-98.354,42.195],[-98.384,42.236],[-98.41,42.276],[-98.425,42.315],[-98.434,42.353]]]}},
{"type":"Feature","properties":{"name":"Millgate"},"geometry":{"type":"Polygon","coordinates":[[[-100.083,41.875],[-100.09,41.86],[-100.055,41.819],[-100.031,41.78],[-99.967,41.81],[-99.907,41.846],[-99.903,41.878],[-99.931,41.905],[-99.976,41.906],[-100.021,41.909],[-100.051,41.89],[-100.083,41.875]]]}},
{"type":"Feature","properties":{"name":"Millhaven"},"geometry":{"type":"Polygon","coordinates":[[[-100.525,41.818],[-100.563,41.851],[-100.634,41.84],[-100.708,41.82],[-100.783,41.793],[-100.817,41.751],[-100.84,41.71],[-100.855,41.67],[-100.846,41.642],[-100.806,41.607],[-100.771,41.573],[-100.74,41.539],[-100.706,41.505],[-100.649,41.525],[-100.589,41.536],[-100.544,41.581],[-100.508,41.624],[-100.479,41.67],[-100.504,41.719],[-100.516,41.768],[-100.525,41.818]]]}},
{"type":"Feature","properties":{"name":"Millridge"},"geometry":{"type":"Polygon","coordinates":[[[-97.857,42.202],[-97.915,42.224],[-97.972,42.24],[-98.029,42.251],[-98.054,42.216],[-98.078,42.182],[-98.072,42.137],[-98.001,42.131],[-97.93,42.122],[-97.888,42.163],[-97.857,42.202]]]}},
{"type":"Feature","properties":{"name":"Millton"},"geometry":{"type":"Polygon","coordinates":[[[-99.632,41.918],[-99.594,41.928],[-99.6,41.972],[-99.603,42.016],[-99.66,42.029],[-99.714,42.044],[-99.751,42.019],[-99.747,41.99],[-99.739,41.961],[-99.685,41.938],[-99.632,41.918]]]}},
{"type":"Feature","properties":{"name":"Millwood"},"geometry":{"type":"Polygon","coordinates":[[[-100.294,41.97],[-100.261,41.911],[-100.236,41.852],[-100.162,41.857],[-100.09,41.86],[-100.083,41.875],[-100.126,41.926],[-100.165,41.978],[-100.197,41.992],[-100.246,41.983],[-100.294,41.97]]]}},
{"type":"Feature","properties":{"name":"Oakbrook"},"geometry":{"type":"Polygon","coordinates":[[[-98.483,42.831],[-98.559,42.823],[-98.635,42.808],[-98.711,42.801],[-98.786,42.806],[-98.862,42.815],[-98.859,42.775],[-98.844,42.734],[-98.823,42.694],[-98.758,42.653],[-98.703,42.611],[-98.656,42.569],[-98.598,42.594],[-98.542,42.626],[-98.489,42.664],[-98.439,42.698],[-98.458,42.742],[-98.477,42.787],[-98.483,42.831]]]}},
{"type":"Feature","properties":{"name":"Oakbury"},"geometry":{"type":"Polygon","coordinates":[[[-100.252,42.731],[-100.318,42.735],[-100.384,42.74],[-100.452,42.738],[-100.519,42.728],[-100.587,42.722],[-100.656,42.724],[-100.726,42.731],[-100.713,42.678],[-100.651,42.642],[-100.591,42.61],[-100.512,42.635],[-100.438,42.665],[-100.372,42.688],[-100.311,42.704],[-100.254,42.719],[-100.252,42.731]]]}},
{"type":"Feature","properties":{"name":"Oakdale"},"geometry":{"type":"Polygon","coordinates":[[[-98.212,42.377],[-98.277,42.391],[-98.343,42.397],[-98.388,42.377],[-98.434,42.353],[-98.425,42.315],[-98.41,42.276],[-98.384,42.236],[-98.354,42.195],[-98.3,42.222],[-98.247,42.241],[-98.192,42.259],[-98.171,42.282],[-98.193,42.329],[-98.212,42.377]]]}},
{"type":"Feature","properties":{"name":"Oakfield"},"geometry":{"type":"Polygon","coordinates":[[[-100.257,41.206],[-100.224,41.239],[-100.241,41.286],[-100.269,41.332],[-100.307,41.379],[-100.34,41.426],[-100.358,41.473],[-100.416,41.479],[-100.474,41.493],[-100.532,41.514],[-100.589,41.536],[-100.649,41.525],[-100.706,41.505],[-100.708,41.464],[-100.699,41.423],[-100.638,41.379],[-100.585,41.335],[-100.544,41.288],[-100.507,41.238],[-100.444,41.224],[-100.382,41.21],[-100.32,41.203],[-100.257,41.206]]]}},
{"type":"Feature","properties":{"name":"Oakford"},"geometry":{"type":"Polygon","coordinates":[[[-99.424,42.172],[-99.42,42.209],[-99.412,42.247],[-99.391,42.286],[-99.446,42.329],[-99.498,42.373],[-99.552,42.411],[-99.602,42.372],[-99.653,42.33],[-99.696,42.285],[-99.67,42.24],[-99.633,42.194],[-99.592,42.183],[-99.536,42.187],[-99.48,42.182],[-99.424,42.172]]]}},
{"type":"Feature","properties":{"name":"Oakgate"},"geometry":{"type":"Polygon","coordinates":[[[-99.012,41.95],[-99.039,41.999],[-99.051,42.048],[-99.061,42.097],[-99.08,42.146],[-99.145,42.136],[-99.212,42.116],[-99.28,42.092],[-99.348,42.075],[-99.36,42.041],[-99.367,42.008],[-99.306,41.969],[-99.239,41.935],[-99.17,41.904],[-99.119,41.927],[-99.066,41.942],[-99.012,41.95]]]}},
{"type":"Feature","properties":{"name":"Oakhaven"},"geometry":{"type":"Polygon","coordinates":[[[-100.388,42.076],[-100.342,42.099],[-100.299,42.119],[-100.259,42.134],[-100.268,42.176],[-100.274,42.217],[-100.3,42.24],[-100.371,42.242],[-100.441,42.235],[-100.511,42.225],[-100.579,42.222],[-100.557,42.187],[-100.494,42.147],[-100.437,42.11],[-100.388,42.076]]]}},
{"type":"Feature","properties":{"name":"Oakridge"},"geometry":{"type":"Polygon","coordinates":[[[-98.608,40.994],[-98.537,41.011],[-98.466,41.018],[-98.396,41.015],[-98.325,41.013],[-98.254,41.019],[-98.184,41.028],[-98.186,41.073],[-98.197,41.118],[-98.215,41.163],[-98.288,41.166],[-98.361,41.169],[-98.433,41.178],[-98.504,41.192],[-98.575,41.201],[-98.612,41.177],[-98.628,41.137],[-98.64,41.097],[-98.617,41.045],[-98.608,40.994]]]}},
{"type":"Feature","properties":{"name":"Oakwood"},"geometry":{"type":"Polygon","coordinates":[[[-98.532,42.362],[-98.556,42.403],[-98.593,42.446],[-98.633,42.488],[-98.666,42.532],[-98.729,42.504],[-98.789,42.471],[-98.85,42.43],[-98.914,42.391],[-98.986,42.363],[-99.066,42.346],[-99.072,42.338],[-99.067,42.279],[-99.05,42.22],[-98.975,42.2],[-98.9,42.193],[-98.824,42.193],[-98.748,42.192],[-98.706,42.235],[-98.653,42.276],[-98.591,42.317],[-98.532,42.362]]]}},
{"type":"Feature","properties":{"name":"Redbrook"},"geometry":{"type":"Polygon","coordinates":[[[-98.718,41.386],[-98.779,41.387],[-98.839,41.397],[-98.9,41.413],[-98.929,41.39],[-98.957,41.366],[-98.947,41.333],[-98.942,41.3],[-98.878,41.288],[-98.814,41.279],[-98.75,41.279],[-98.729,41.332],[-98.718,41.386]]]}},
{"type":"Feature","properties":{"name":"Redbury"},"geometry":{"type":"Polygon","coordinates":[[[-100.664,42.064],[-100.632,42.017],[-100.592,41.968],[-100.548,41.918],[-100.493,41.937],[-100.438,41.966],[-100.38,42.003],[-100.384,42.039],[-100.388,42.076],[-100.437,42.11],[-100.494,42.147],[-100.557,42.187],[-100.571,42.155],[-100.593,42.126],[-100.625,42.096],[-100.664,42.064]]]}},
{"type":"Feature","properties":{"name":"Reddale"},"geometry":{"type":"Polygon","coordinates":[[[-98.228,42.648],[-98.212,42.598],[-98.173,42.559],[-98.127,42.521],[-98.07,42.509],[-98.012,42.495],[-97.964,42.509],[-97.916,42.515],[-97.865,42.519],[-97.846,42.561],[-97.821,42.605],[-97.802,42.651],[-97.867,42.663],[-97.933,42.683],[-97.998,42.705],[-98.064,42.721],[-98.13,42.726],[-98.176,42.685],[-98.228,42.648]]]}},
{"type":"Feature","properties":{"name":"Redfield"},"geometry":{"type":"Polygon","coordinates":[[[-99.543,41.02],[-99.472,41.014],[-99.422,41.052],[-99.382,41.093],[-99.352,41.132],[-99.328,41.166],[-99.3,41.194],[-99.263,41.219],[-99.277,41.266],[-99.288,41.314],[-99.306,41.361],[-99.367,41.392],[-99.429,41.418],[-99.495,41.394],[-99.561,41.367],[-99.627,41.347],[-99.623,41.292],[-99.618,41.238],[-99.597,41.183],[-99.564,41.129],[-99.543,41.074],[-99.543,41.02]]]}},
{"type":"Feature","properties":{"name":"Redford"},"geometry":{"type":"Polygon","coordinates":[[[-99.541,42.866],[-99.617,42.867],[-99.692,42.855],[-99.766,42.831],[-99.841,42.807],[-99.915,42.794],[-99.874,42.756],[-99.826,42.719],[-99.781,42.683],[-99.717,42.695],[-99.653,42.709],[-99.59,42.717],[-99.527,42.715],[-99.538,42.765],[-99.548,42.815],[-99.541,42.866]]]}},
{"type":"Feature","properties":{"name":"Redgate"},"geometry":{"type":"Polygon","coordinates":[[[-99.859,42.036],[-99.865,42.057],[-99.899,42.076],[-99.933,42.094],[-99.958,42.086],[-99.975,42.044],[-99.99,42.002],[-99.923,41.981],[-99.876,42.003],[-99.859,42.036]]]}},
{"type":"Feature","properties":{"name":"Redhaven"},"geometry":{"type":"Polygon","coordinates":[[[-98.192,42.259],[-98.247,42.241],[-98.3,42.222],[-98.354,42.195],[-98.355,42.186],[-98.313,42.152],[-98.279,42.113],[-98.248,42.071],[-98.189,42.09],[-98.129,42.111],[-98.072,42.137],[-98.078,42.182],[-98.136,42.219],[-98.192,42.259]]]}},
{"type":"Feature","properties":{"name":"Redridge"},"geometry":{"type":"Polygon","coordinates":[[[-99.99,42.002],[-99.975,42.044],[-99.958,42.086],[-100.008,42.092],[-100.06,42.099],[-100.062,42.098],[-100.068,42.045],[-100.077,41.992],[-100.044,41.98],[-99.99,42.002]]]}},
{"type":"Feature","properties":{"name":"Redton"},"geometry":{"type":"Polygon","coordinates":[[[-99.202,41.725],[-99.174,41.672],[-99.146,41.661],[-99.083,41.693],[-99.019,41.72],[-98.952,41.739],[-98.884,41.757],[-98.817,41.785],[-98.826,41.834],[-98.85,41.882],[-98.905,41.9],[-98.959,41.923],[-99.012,41.95],[-99.066,41.942],[-99.119,41.927],[-99.17,41.904],[-99.164,41.844],[-99.181,41.784],[-99.202,41.725]]]}},
{"type":"Feature","properties":{"name":"Redwood"},"geometry":{"type":"Polygon","coordinates":[[[-98.862,42.815],[-98.937,42.816],[-99.012,42.812],[-99.087,42.816],[-99.162,42.833],[-99.236,42.855],[-99.222,42.807],[-99.195,42.76],[-99.158,42.712],[-99.127,42.664],[-99.065,42.656],[-99.004,42.655],[-98.943,42.664],[-98.883,42.681],[-98.823,42.694],[-98.844,42.734],[-98.859,42.775],[-98.862,42.815]]]}},
{"type":"Feature","properties":{"name":"Stonebrook"},"geometry":{"type":"Polygon","coordinates":[[[-99.626,41.599],[-99.639,41.647],[-99.662,41.696],[-99.681,41.744],[-99.762,41.742],[-99.843,41.732],[-99.851,41.687],[-99.858,41.642],[-99.872,41.596],[-99.829,41.585],[-99.788,41.569],[-99.747,41.549],[-99.686,41.573],[-99.626,41.599]]]}},
{"type":"Feature","properties":{"name":"Stonebury"},"geometry":{"type":"Polygon","coordinates":[[[-97.082,42.332],[-97.087,42.388],[-97.11,42.444],[-97.146,42.5],[-97.169,42.556],[-97.17,42.612],[-97.229,42.611],[-97.289,42.603],[-97.322,42.542],[-97.336,42.48],[-97.337,42.419],[-97.311,42.386],[-97.294,42.353],[-97.239,42.331],[-97.186,42.308],[-97.134,42.324],[-97.082,42.332]]]}},
{"type":"Feature","properties":{"name":"Stonedale"},"geometry":{"type":"Polygon","coordinates":[[[-99.436,41.625],[-99.454,41.676],[-99.481,41.726],[-99.501,41.775],[-99.51,41.824],[-99.584,41.792],[-99.659,41.765],[-99.681,41.744],[-99.662,41.696],[-99.639,41.647],[-99.626,41.599],[-99.562,41.606],[-99.499,41.617],[-99.436,41.625]]]}},
{"type":"Feature","properties":{"name":"Stonefield"},"geometry":{"type":"Polygon","coordinates":[[[-99.001,40.978],[-98.935,40.984],[-98.869,40.985],[-98.804,40.979],[-98.738,40.975],[-98.673,40.979],[-98.608,40.994],[-98.617,41.045],[-98.64,41.097],[-98.71,41.088],[-98.78,41.09],[-98.85,41.101],[-98.921,41.114],[-98.991,41.121],[-98.983,41.073],[-98.986,41.026],[-99.001,40.978]]]}},
{"type":"Feature","properties":{"name":"Stoneford"},"geometry":{"type":"Polygon","coordinates":[[[-99.907,41.846],[-99.873,41.827],[-99.842,41.807],[-99.788,41.836],[-99.737,41.861],[-99.762,41.894],[-99.794,41.927],[-99.848,41.906],[-99.903,41.878],[-99.907,41.846]]]}},
{"type":"Feature","properties":{"name":"Stonegate"},"geometry":{"type":"Polygon","coordinates":[[[-98.251,41.736],[-98.31,41.752],[-98.365,41.764],[-98.408,41.739],[-98.428,41.689],[-98.446,41.642],[-98.477,41.597],[-98.525,41.553],[-98.582,41.505],[-98.582,41.484],[-98.544,41.456],[-98.5,41.426],[-98.454,41.396],[-98.381,41.413],[-98.307,41.439],[-98.233,41.466],[-98.158,41.483],[-98.166,41.534],[-98.167,41.585],[-98.18,41.636],[-98.212,41.686],[-98.251,41.736]]]}},
{"type":"Feature","properties":{"name":"Stonehaven"},"geometry":{"type":"Polygon","coordinates":[[[-98.38,41.859],[-98.373,41.811],[-98.365,41.764],[-98.31,41.752],[-98.251,41.736],[-98.196,41.753],[-98.138,41.761],[-98.079,41.77],[-98.017,41.786],[-97.954,41.808],[-97.951,41.86],[-97.958,41.911],[-98.021,41.935],[-98.083,41.958],[-98.143,41.984],[-98.2,42.015],[-98.252,42.047],[-98.297,42.008],[-98.326,41.964],[-98.349,41.913],[-98.38,41.859]]]}},
{"type":"Feature","properties":{"name":"Stoneton"},"geometry":{"type":"Polygon","coordinates":[[[-99.865,42.057],[-99.859,42.036],[-99.805,42.028],[-99.751,42.019],[-99.714,42.044],[-99.717,42.078],[-99.72,42.112],[-99.784,42.121],[-99.824,42.089],[-99.865,42.057]]]}},
{"type":"Feature","properties":{"name":"Stonewood"},"geometry":{"type":"Polygon","coordinates":[[[-100.17,40.977],[-100.094,40.987],[-100.019,40.989],[-99.943,40.987],[-99.868,40.99],[-99.793,41.004],[-99.718,41.021],[-99.747,41.065],[-99.794,41.108],[-99.854,41.15],[-99.909,41.194],[-99.95,41.239],[-99.986,41.286],[-100.022,41.292],[-100.089,41.279],[-100.156,41.263],[-100.224,41.239],[-100.257,41.206],[-100.232,41.149],[-100.194,41.091],[-100.17,41.034],[-100.17,40.977]]]}},
{"type":"Feature","properties":{"name":"Westbrook"},"geometry":{"type":"Polygon","coordinates":[[[-99.039,41.157],[-99.019,41.207],[-98.983,41.255],[-98.942,41.3],[-98.947,41.333],[-98.957,41.366],[-99.03,41.392],[-99.103,41.411],[-99.173,41.431],[-99.221,41.403],[-99.264,41.38],[-99.306,41.361],[-99.288,41.314],[-99.277,41.266],[-99.263,41.219],[-99.19,41.188],[-99.115,41.169],[-99.039,41.157]]]}},
{"type":"Feature","properties":{"name":"Westbury"},"geometry":{"type":"Polygon","coordinates":[[[-97.2,41.428],[-97.151,41.476],[-97.097,41.53],[-97.042,41.584],[-96.994,41.63],[-97.015,41.672],[-97.041,41.715],[-97.096,41.694],[-97.149,41.665],[-97.203,41.636],[-97.257,41.614],[-97.312,41.599],[-97.311,41.553],[-97.322,41.507],[-97.285,41.48],[-97.244,41.453],[-97.2,41.428]]]}},
{"type":"Feature","properties":{"name":"Westdale"},"geometry":{"type":"Polygon","coordinates":[[[-98.85,41.882],[-98.816,41.921],[-98.778,41.963],[-98.733,42.001],[-98.68,42.033],[-98.694,42.086],[-98.715,42.139],[-98.748,42.192],[-98.824,42.193],[-98.9,42.193],[-98.975,42.2],[-99.05,42.22],[-99.067,42.183],[-99.08,42.146],[-99.061,42.097],[-99.051,42.048],[-99.039,41.999],[-99.012,41.95],[-98.959,41.923],[-98.905,41.9],[-98.85,41.882]]]}},
{"type":"Feature","properties":{"name":"Westfield"},"geometry":{"type":"Polygon","coordinates":[[[-97.289,42.603],[-97.31,42.64],[-97.338,42.677],[-97.406,42.668],[-97.473,42.667],[-97.541,42.676],[-97.609,42.69],[-97.677,42.7],[-97.744,42.704],[-97.769,42.667],[-97.727,42.625],[-97.695,42.584],[-97.662,42.542],[-97.62,42.5],[-97.566,42.456],[-97.49,42.439],[-97.413,42.423],[-97.337,42.419],[-97.336,42.48],[-97.322,42.542],[-97.289,42.603]]]}},
{"type":"Feature","properties":{"name":"Westford"},"geometry":{"type":"Polygon","coordinates":[[[-99.872,41.596],[-99.858,41.642],[-99.851,41.687],[-99.843,41.732],[-99.857,41.745],[-99.923,41.729],[-99.989,41.711],[-100.054,41.701],[-100.073,41.658],[-100.086,41.616],[-100.105,41.575],[-100.05,41.539],[-99.991,41.553],[-99.931,41.574],[-99.872,41.596]]]}},
{"type":"Feature","properties":{"name":"Westgate"},"geometry":{"type":"Polygon","coordinates":[[[-97.599,41.141],[-97.561,41.166],[-97.534,41.215],[-97.501,41.265],[-97.478,41.316],[-97.472,41.367],[-97.472,41.418],[-97.541,41.413],[-97.61,41.419],[-97.679,41.435],[-97.748,41.453],[-97.816,41.464],[-97.875,41.431],[-97.932,41.397],[-97.99,41.37],[-97.993,41.337],[-98.002,41.304],[-97.965,41.263],[-97.929,41.226],[-97.886,41.192],[-97.835,41.159],[-97.778,41.124],[-97.72,41.131],[-97.66,41.135],[-97.599,41.141]]]}},
{"type":"Feature","properties":{"name":"Westhaven"},"geometry":{"type":"Polygon","coordinates":[[[-99.784,42.121],[-99.72,42.112],[-99.674,42.152],[-99.633,42.194],[-99.67,42.24],[-99.696,42.285],[-99.771,42.271],[-99.845,42.265],[-99.872,42.233],[-99.89,42.201],[-99.834,42.161],[-99.784,42.121]]]}},
{"type":"Feature","properties":{"name":"Westridge"},"geometry":{"type":"Polygon","coordinates":[[[-99.439,42.597],[-99.485,42.561],[-99.523,42.523],[-99.556,42.483],[-99.55,42.447],[-99.552,42.411],[-99.498,42.373],[-99.446,42.329],[-99.391,42.286],[-99.313,42.3],[-99.233,42.319],[-99.153,42.333],[-99.072,42.338],[-99.066,42.346],[-99.087,42.396],[-99.121,42.445],[-99.16,42.494],[-99.195,42.541],[-99.221,42.586],[-99.293,42.586],[-99.366,42.587],[-99.439,42.597]]]}},
{"type":"Feature","properties":{"name":"Westton"},"geometry":{"type":"Polygon","coordinates":[[[-98.64,41.097],[-98.628,41.137],[-98.612,41.177],[-98.669,41.211],[-98.712,41.244],[-98.75,41.279],[-98.814,41.279],[-98.878,41.288],[-98.942,41.3],[-98.983,41.255],[-99.019,41.207],[-99.039,41.157],[-98.991,41.121],[-98.921,41.114],[-98.85,41.101],[-98.78,41.09],[-98.71,41.088],[-98.64,41.097]]]}},
{"type":"Feature","properties":{"name":"Westwood"},"geometry":{"type":"Polygon","coordinates":[[[-99.72,42.112],[-99.717,42.078],[-99.714,42.044],[-99.66,42.029],[-99.603,42.016],[-99.569,42.042],[-99.575,42.089],[-99.579,42.136],[-99.592,42.183],[-99.633,42.194],[-99.674,42.152],[-99.72,42.112]]]}}
]}
