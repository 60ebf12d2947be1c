// Rough outlines for the map, as longitude and latitude. Nothing is measured from them.

pub const south_africa: List<(F64, F64)> = [
  (31.5, -29.3), (31.35, -29.45), (31.05, -29.9), (30.7, -30.4), (30.45, -30.8),
  (30.1, -31.15), (29.55, -31.65), (28.95, -32.2), (28.25, -32.75), (27.9, -33.05),
  (27.45, -33.3), (26.9, -33.62), (26.4, -33.77), (25.9, -33.7), (25.65, -33.85),
  (25.7, -34.03), (25.15, -33.97), (24.85, -34.2), (24.2, -34.07), (23.6, -33.98),
  (23.35, -34.1), (22.55, -34.02), (22.15, -34.1), (21.8, -34.38), (20.85, -34.42),
  (20.45, -34.5), (20.0, -34.83), (19.6, -34.77), (19.3, -34.6), (19.25, -34.42),
  (18.83, -34.37), (18.8, -34.1), (18.48, -34.12), (18.47, -34.35), (18.32, -34.05),
  (18.43, -33.82), (18.15, -33.35), (17.88, -33.02), (17.9, -32.75), (18.15, -32.77),
  (18.33, -32.45), (18.2, -31.7), (17.6, -30.85), (17.1, -29.9), (16.85, -29.2),
  (16.45, -28.62), (16.8, -28.3), (17.05, -28.04), (17.35, -28.25), (17.4, -28.7),
  (17.85, -28.77), (18.45, -28.9), (19.0, -28.93), (19.3, -28.72), (19.6, -28.5),
  (20.0, -28.42), (20.0, -24.77), (20.35, -25.05), (20.8, -25.87), (20.62, -26.45),
  (20.7, -26.87), (21.65, -26.85), (22.1, -26.45), (22.6, -26.1), (22.85, -25.5),
  (23.05, -25.3), (23.5, -25.3), (23.9, -25.6), (24.7, -25.82), (25.35, -25.75),
  (25.6, -25.6), (25.88, -24.75), (26.45, -24.6), (26.85, -24.25), (27.0, -23.65),
  (27.55, -23.35), (28.0, -22.85), (28.35, -22.57), (28.9, -22.45), (29.37, -22.19),
  (29.8, -22.14), (30.3, -22.33), (30.85, -22.29), (31.3, -22.42), (31.55, -23.2),
  (31.7, -23.65), (31.99, -24.35), (32.02, -25.1), (31.98, -25.95), (31.4, -25.72),
  (31.1, -25.92), (30.8, -26.4), (30.8, -26.8), (31.15, -27.2), (31.5, -27.31),
  (31.97, -27.32), (32.0, -26.82), (32.89, -26.85), (32.65, -27.55), (32.42, -28.4),
  (32.1, -28.8), (31.75, -28.97),
]

pub const lesotho: List<(F64, F64)> = [
  (28.65, -28.58), (28.15, -28.72), (27.75, -28.92), (27.45, -29.3), (27.02, -29.63),
  (27.38, -30.3), (27.75, -30.6), (28.1, -30.66), (28.25, -30.28), (28.45, -30.14),
  (28.9, -30.06), (29.17, -29.9), (29.15, -29.68), (29.45, -29.35), (29.3, -29.08),
  (28.95, -28.87),
]
