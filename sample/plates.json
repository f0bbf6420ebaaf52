[
  {"id": "B-0412", "date": "1894-08-24", "ra": 270.0, "dec": 5.0, "width_mm": 203, "height_mm": 254, "arcsec_per_mm": 179, "limiting_magnitude": 13.5},
  {"id": "B-1180", "date": "1904-06-11", "ra": 268.5, "dec": 3.5, "width_mm": 203, "height_mm": 254, "arcsec_per_mm": 179, "limiting_magnitude": 14, "cracks": [[{"x": 0, "y": 140}, {"x": 82, "y": 146.5}, {"x": 203, "y": 171}]]},
  {"id": "B-1187", "date": "1904-07-02", "ra": 271.0, "dec": 6.0, "width_mm": 203, "height_mm": 254, "arcsec_per_mm": 179, "limiting_magnitude": 13.8},
  {"id": "P-0067", "date": "1911-05-30", "ra": 265.0, "dec": 10.0, "width_mm": 203, "height_mm": 254, "arcsec_per_mm": 600, "limiting_magnitude": 9},
  {"id": "R-0201", "date": "1916-05-27", "ra": 269.47, "dec": 4.45, "width_mm": 127, "height_mm": 102, "arcsec_per_mm": 10, "limiting_magnitude": 15},
  {"id": "R-0208", "date": "1916-07-09", "ra": 269.47, "dec": 4.45, "width_mm": 127, "height_mm": 102, "arcsec_per_mm": 10, "limiting_magnitude": 15.5, "cracks": [[{"x": 40, "y": 0}, {"x": 52.5, "y": 61}, {"x": 49, "y": 102}], [{"x": 120, "y": 8}]]},
  {"id": "R-0310", "date": "1919-06-18", "ra": 269.47, "dec": 4.45, "width_mm": 127, "height_mm": 102, "arcsec_per_mm": 10, "limiting_magnitude": 15},
  {"id": "A-2291", "date": "1927-07-21", "ra": 268.0, "dec": 4.0, "width_mm": 356, "height_mm": 432, "arcsec_per_mm": 60, "limiting_magnitude": 17, "rotation": 1.5},
  {"id": "A-3054", "date": "1938-06-02", "ra": 272.4, "dec": 5.0, "width_mm": 356, "height_mm": 432, "arcsec_per_mm": 60, "limiting_magnitude": 17.5},
  {"id": "R-1422", "date": "1950-07-08", "ra": 269.47, "dec": 4.45, "width_mm": 127, "height_mm": 102, "arcsec_per_mm": 10, "limiting_magnitude": 16},
  {"id": "S-0533", "date": "1963-08-14", "ra": 270.0, "dec": 6.0, "width_mm": 356, "height_mm": 356, "arcsec_per_mm": 67.1, "limiting_magnitude": 20},
  {"id": "R-2960", "date": "1975-06-29", "ra": 269.47, "dec": 4.45, "width_mm": 127, "height_mm": 102, "arcsec_per_mm": 10, "limiting_magnitude": 16},
  {"id": "S-2208", "date": "1987-07-19", "ra": 270.0, "dec": 5.0, "width_mm": 356, "height_mm": 356, "arcsec_per_mm": 67.1, "limiting_magnitude": 21},
  {"id": "B-0655", "date": "1898-11-03", "ra": 0.0, "dec": 90.0, "width_mm": 203, "height_mm": 254, "arcsec_per_mm": 179, "limiting_magnitude": 13},
  {"id": "A-2710", "date": "1932-02-14", "ra": 215.0, "dec": 88.5, "width_mm": 356, "height_mm": 432, "arcsec_per_mm": 60, "limiting_magnitude": 17},
  {"id": "B-0901", "date": "1901-10-17", "ra": 359.0, "dec": -37.0, "width_mm": 203, "height_mm": 254, "arcsec_per_mm": 179, "limiting_magnitude": 13},
  {"id": "A-2488", "date": "1929-09-30", "ra": 1.5, "dec": -37.5, "width_mm": 356, "height_mm": 432, "arcsec_per_mm": 60, "limiting_magnitude": 17}
]
