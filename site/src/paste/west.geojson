{"type":"FeatureCollection","features":[
{"type":"Feature","properties":{"name":"Arizona"},"geometry":{"type":"Polygon","coordinates":[[[-114.04,37],[-109.05,37],[-109.05,31.33],[-111.07,31.33],[-114.81,32.49],[-114.72,32.72],[-114.48,32.9],[-114.72,33.4],[-114.52,33.93],[-114.13,34.29],[-114.63,35],[-114.74,36.08],[-114.25,36.02],[-114.04,36.19],[-114.04,37]]]}},
{"type":"Feature","properties":{"name":"California"},"geometry":{"type":"MultiPolygon","coordinates":[[[[-124.21,42],[-120,42],[-120,39],[-114.63,35],[-114.13,34.29],[-114.52,33.93],[-114.72,33.4],[-114.48,32.9],[-114.72,32.72],[-117.12,32.53],[-117.4,33.2],[-118.1,33.74],[-118.4,33.74],[-118.52,34.03],[-119.2,34.15],[-119.6,34.41],[-120.47,34.45],[-120.65,35.13],[-121.9,36.3],[-121.8,36.85],[-122.4,37.2],[-122.5,37.8],[-123,38],[-123.73,38.95],[-123.82,39.75],[-124.4,40.44],[-124.07,41.4],[-124.21,42]]],[[[-119.92,34.07],[-119.52,34.04],[-119.82,33.95],[-119.92,34.07]]],[[[-120.25,34.0],[-120.05,34.03],[-119.97,33.94],[-120.12,33.9],[-120.25,34.0]]],[[[-118.6,33.48],[-118.37,33.41],[-118.3,33.3],[-118.47,33.32],[-118.6,33.48]]]]}},
{"type":"Feature","properties":{"name":"Colorado"},"geometry":{"type":"Polygon","coordinates":[[[-109.05,41],[-102.05,41],[-102.05,37],[-109.05,37],[-109.05,41]]]}},
{"type":"Feature","properties":{"name":"Idaho"},"geometry":{"type":"Polygon","coordinates":[[[-117.03,49],[-116.05,49],[-116.05,47.98],[-115.7,47.42],[-114.6,46.65],[-114.33,46.65],[-114.52,45.56],[-113.95,45.69],[-113.45,44.87],[-112.85,44.38],[-112.3,44.56],[-111.5,44.55],[-111.4,44.75],[-111.05,44.48],[-111.05,42],[-117.03,42],[-117.03,43.8],[-116.92,44.15],[-117.22,44.35],[-116.85,44.95],[-116.47,45.6],[-116.92,46],[-117.04,46.42],[-117.03,49]]]}},
{"type":"Feature","properties":{"name":"Montana"},"geometry":{"type":"Polygon","coordinates":[[[-104.05,49],[-104.05,45],[-111.05,45],[-111.05,44.48],[-111.4,44.75],[-111.5,44.55],[-112.3,44.56],[-112.85,44.38],[-113.45,44.87],[-113.95,45.69],[-114.52,45.56],[-114.33,46.65],[-114.6,46.65],[-115.7,47.42],[-116.05,47.98],[-116.05,49],[-104.05,49]]]}},
{"type":"Feature","properties":{"name":"Nevada"},"geometry":{"type":"Polygon","coordinates":[[[-120,42],[-114.04,42],[-114.04,36.19],[-114.25,36.02],[-114.74,36.08],[-114.63,35],[-120,39],[-120,42]]]}},
{"type":"Feature","properties":{"name":"New Mexico"},"geometry":{"type":"Polygon","coordinates":[[[-109.05,37],[-103,37],[-103.06,32],[-106.62,32],[-106.53,31.78],[-108.21,31.78],[-108.21,31.33],[-109.05,31.33],[-109.05,37]]]}},
{"type":"Feature","properties":{"name":"Oregon"},"geometry":{"type":"Polygon","coordinates":[[[-124.05,46.27],[-122.9,46.1],[-122.76,45.65],[-122.3,45.55],[-121.8,45.7],[-121.2,45.61],[-120.2,45.73],[-118.98,46],[-116.92,46],[-116.47,45.6],[-116.85,44.95],[-117.22,44.35],[-116.92,44.15],[-117.03,43.8],[-117.03,42],[-124.21,42],[-124.55,42.84],[-124.12,43.9],[-123.95,45.5],[-124.05,46.27]]]}},
{"type":"Feature","properties":{"name":"Utah"},"geometry":{"type":"Polygon","coordinates":[[[-114.04,42],[-111.05,42],[-111.05,41],[-109.05,41],[-109.05,37],[-114.04,37],[-114.04,42]]]}},
{"type":"Feature","properties":{"name":"Washington"},"geometry":{"type":"Polygon","coordinates":[[[-122.76,49],[-117.03,49],[-117.04,46.42],[-116.92,46],[-118.98,46],[-120.2,45.73],[-121.2,45.61],[-121.8,45.7],[-122.3,45.55],[-122.76,45.65],[-122.9,46.1],[-124.05,46.27],[-124.15,47],[-124.72,48.38],[-123.2,48.15],[-122.7,47.9],[-122.6,47.3],[-122.3,47.9],[-122.5,48.7],[-122.76,49]]]}},
{"type":"Feature","properties":{"name":"Wyoming"},"geometry":{"type":"Polygon","coordinates":[[[-111.05,45],[-104.05,45],[-104.05,41],[-111.05,41],[-111.05,45]]]}}
]}
