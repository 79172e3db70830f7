// The coasts that the chart shows, in degrees east and north.
import ./geometry

type Coast = List<(F64, F64)>

const africa: Coast = [
  (40.0, -18.0), (40.7, -14.5), (40.5, -12.5), (40.5, -10.6), (39.7, -9.9), (39.4, -8.8),
  (39.3, -7.6), (39.4, -6.9), (38.8, -6.2), (39.1, -5.0), (39.7, -4.0), (40.2, -2.9),
  (41.0, -2.1), (42.5, -0.4), (43.9, 1.0), (45.3, 2.0), (47.0, 3.5), (48.0, 4.6), (49.0, 6.3),
  (49.8, 7.9), (50.8, 9.4), (51.1, 10.5), (51.3, 11.8), (50.6, 12.0), (49.0, 11.3), (47.4, 11.1),
  (45.8, 10.8), (44.4, 10.4), (43.3, 11.4), (43.1, 12.3), (42.3, 13.5), (41.2, 14.6),
  (39.7, 15.3), (39.0, 17.0), (38.4, 18.2), (37.4, 18.9), (37.2, 21.0), (36.8, 22.2),
  (35.6, 23.3), (35.5, 24.3), (34.3, 26.3), (33.4, 28.0), (32.4, 29.8),
]

const arabia: Coast = [
  (33.4, 28.7), (34.2, 27.8), (34.9, 29.4), (34.8, 28.1), (35.6, 27.3), (37.2, 25.0),
  (38.4, 23.9), (39.1, 22.3), (39.2, 21.2), (40.6, 19.9), (41.6, 18.0), (42.7, 16.6),
  (42.8, 15.0), (43.6, 12.7), (45.0, 12.8), (46.0, 13.4), (48.0, 14.0), (49.2, 14.6),
  (52.2, 15.7), (52.5, 16.5), (55.0, 17.0), (55.4, 17.7), (56.6, 18.2), (57.8, 19.0),
  (57.8, 20.2), (58.6, 20.5), (59.8, 22.4), (58.6, 23.6), (57.1, 24.0), (56.4, 25.0),
  (56.4, 26.3), (55.3, 25.2), (54.0, 24.1), (51.8, 24.0), (51.6, 25.3), (51.2, 26.1),
  (50.7, 24.9), (50.1, 26.4), (48.8, 27.7), (48.0, 29.4), (48.6, 30.3),
]

const persia_and_india: Coast = [
  (50.1, 30.1), (51.3, 28.0), (52.6, 27.4), (53.7, 26.7), (55.0, 26.6), (56.4, 27.3),
  (57.1, 26.9), (57.4, 25.7), (59.5, 25.4), (61.6, 25.1), (64.5, 25.2), (66.5, 25.4),
  (67.3, 24.1), (68.5, 23.3), (70.3, 22.9), (69.0, 22.3), (70.5, 20.9), (71.2, 20.8),
  (72.1, 21.2), (72.4, 22.5), (72.9, 20.9), (72.8, 19.0), (73.4, 16.3), (74.4, 14.4),
  (74.9, 12.7), (75.8, 11.2), (76.5, 9.0), (77.5, 8.0), (78.2, 8.9), (79.2, 9.3), (79.2, 10.1),
  (79.9, 10.3), (79.9, 12.0), (80.3, 13.3), (80.1, 15.4), (81.2, 16.0), (82.3, 16.6),
  (82.4, 17.2), (84.0, 18.4), (85.2, 19.6), (86.6, 20.2), (87.0, 21.4), (88.3, 21.7),
  (90.0, 21.9), (90.7, 22.7),
]

const further_asia: Coast = [
  (91.6, 22.6), (92.2, 21.0), (93.6, 19.5), (94.5, 17.6), (94.2, 16.0), (95.4, 15.8),
  (96.9, 17.1), (97.7, 16.0), (98.2, 13.6), (98.7, 11.6), (98.4, 9.5), (98.3, 8.0), (99.4, 7.2),
  (100.3, 6.0), (100.6, 4.2), (101.3, 2.9), (102.3, 2.2), (103.5, 1.3), (104.3, 1.4),
  (103.4, 3.0), (103.4, 4.8), (102.2, 6.2), (100.6, 7.2), (100.0, 9.0), (99.2, 9.4), (99.3, 10.6),
  (100.0, 12.3), (100.1, 13.4), (100.9, 13.4), (100.9, 12.7), (102.4, 12.2), (103.2, 10.9),
  (104.9, 10.1), (104.8, 8.7), (106.5, 9.6), (107.5, 10.5), (109.2, 11.6), (109.2, 14.0),
  (108.0, 16.3), (105.7, 19.0), (106.7, 20.7), (110.0, 21.6),
]

const off_the_chart: Coast = [(125.0, 45.0), (15.0, 45.0), (15.0, -30.0)]

const ceylon: Coast = [
  (80.1, 9.8), (81.2, 8.6), (81.9, 7.2), (81.5, 6.2), (80.4, 5.9), (79.8, 7.0), (79.8, 8.4),
]

const sumatra: Coast = [
  (95.2, 5.6), (97.5, 5.2), (98.4, 4.0), (100.3, 2.3), (101.6, 1.7), (103.0, 0.5), (103.7, -0.9),
  (104.6, -1.9), (106.0, -3.1), (105.8, -5.8), (104.6, -5.8), (102.3, -4.0), (100.9, -2.2),
  (100.0, -0.4), (98.8, 1.7), (97.6, 2.6), (96.3, 4.0),
]

const java: Coast = [
  (105.3, -6.8), (106.2, -6.0), (108.0, -6.2), (111.0, -6.6), (111.0, -8.3), (108.0, -7.8),
  (106.4, -7.4),
]

const madagascar: Coast = [
  (49.3, -11.9), (50.1, -13.4), (50.5, -15.4), (49.0, -19.0), (44.0, -19.0), (44.5, -16.2),
  (46.4, -15.7), (47.8, -14.5), (48.0, -13.6), (48.8, -13.2),
]

const socotra: Coast = [(53.3, 12.6), (54.6, 12.7), (54.0, 12.2), (53.5, 12.3)]

pub const islets: Coast = [
  (39.6, -6.1), (39.9, -5.1), (43.3, -11.7), (44.4, -12.2), (73.0, 6.4), (73.4, 5.2), (73.2, 4.0),
  (73.4, 2.8), (73.2, 1.0), (92.9, 12.9), (92.7, 11.8), (93.7, 7.6), (97.5, 1.1), (98.9, -1.4),
]

const mainland = africa + arabia + persia_and_india + further_asia + off_the_chart

// All the land, as the `d` of one SVG path.
pub fn land_path() -> Text {
  [mainland, ceylon, sumatra, java, madagascar, socotra]
    .map(coast => geometry.path(geometry.rounded(coast.map(geometry.project))) + " Z")
    .join(" ")
}
