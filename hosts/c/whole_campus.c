// Lets every lecture on a large campus out at once, and checks the rules from outside at each tick.
//
//     whole_campus BUILDINGS SECONDS [STOREYS [LEVEL]]
//
// Each storey of a building has 10 rooms, 10 access points, 500 devices and 60 pieces of wall. Those
// above the ground have a floor under each room and its share of the corridor. LEVEL is a hand-on
// level for every access point.
#include <stdio.h>
#include <stdlib.h>
#include <time.h>
#include "roam.h"

#define EXPECT(condition) \
  ((condition) ? (void)0 : (printf("whole_campus.c:%d: failed: %s\n", __LINE__, #condition), exit(1)))

enum { SECOND = 1000000, ROOMS = 10, WALLS_PER_ROOM = 6, HEADCOUNT = 50, MARGIN_DB = 8 };
enum { ROOM_CM = 1200, CORRIDOR_CM = 400, STOREY_CM = 400, BUILDINGS_PER_ROW = 8 };

static int storeys = 1;
static roam_IntOrNone level_dbm;

// A storey is two rows of five rooms, with a corridor between them.
static roam_Area room_area(int room) {
  int building = room / ROOMS / storeys, storey = room / ROOMS % storeys;
  int column = room % ROOMS / 2, row = room % 2;
  int64_t x = building % BUILDINGS_PER_ROW * 9000 + column * ROOM_CM;
  int64_t y = building / BUILDINGS_PER_ROW * 6000 + row * (ROOM_CM + CORRIDOR_CM);
  return (roam_Area){{x, y, storey}, {x + ROOM_CM, y + ROOM_CM, storey}};
}

static roam_Point outside_door(int room) {
  roam_Area area = room_area(room);
  int64_t y = room % 2 ? area.low.y_cm - CORRIDOR_CM / 2 : area.high.y_cm + CORRIDOR_CM / 2;
  return (roam_Point){area.low.x_cm + ROOM_CM / 2, y, area.low.storey};
}

static roam_Floor floor_under(int room) {
  roam_Area area = room_area(room);
  *(room % 2 ? &area.low.y_cm : &area.high.y_cm) = outside_door(room).y_cm;
  return (roam_Floor){area, 15};
}

static void make_campus(int rooms, roam_Campus *campus) {
  static const int channels[] = {1, 36, 6, 44, 11, 52, 60};
  roam_Wall *walls = calloc(rooms * WALLS_PER_ROOM, sizeof *walls);
  roam_AccessPoint *access_points = calloc(rooms, sizeof *access_points);
  roam_Floor *floors = calloc(rooms, sizeof *floors);
  size_t floor_count = 0;
  EXPECT(walls && access_points && floors);

  for (int room = 0; room < rooms; room++) {
    roam_Point low = room_area(room).low, high = room_area(room).high;
    int64_t middle = low.x_cm + ROOM_CM / 2, storey = low.storey;
    roam_Point outline[WALLS_PER_ROOM] = {
      low, {middle, low.y_cm, storey}, {high.x_cm, low.y_cm, storey},
      high, {middle, high.y_cm, storey}, {low.x_cm, high.y_cm, storey},
    };

    for (int i = 0; i < WALLS_PER_ROOM; i++) {
      walls[room * WALLS_PER_ROOM + i] = (roam_Wall){outline[i], outline[(i + 1) % WALLS_PER_ROOM], 4};
    }

    access_points[room] = (roam_AccessPoint){{middle, low.y_cm + ROOM_CM / 2, storey}, channels[room % 7], 17, level_dbm};
    if (storey > 0) floors[floor_count++] = floor_under(room);
  }

  roam_Campus_new((roam_WallSlice){walls, rooms * WALLS_PER_ROOM}, (roam_FloorSlice){floors, floor_count},
                  STOREY_CM, (roam_AccessPointSlice){access_points, rooms}, SECOND, 1, campus);
  free(walls);
  free(floors);
  free(access_points);
}

static void add_classes(int rooms, roam_Campus *campus) {
  for (int room = 0; room < rooms; room++) {
    int next_room = (room + 13) % rooms;
    roam_Point route[] = {outside_door(room), outside_door(next_room)};
    roam_Move move = {5 * SECOND, 30 * SECOND, {route, 2, 0}, room_area(next_room), 100, 160};
    roam_Habits habits = {
      .wanted_kbps = 1000,
      .power_dbm = 15,
      .scan_below_dbm = room % 3 ? -70 : -85,
      .scan_every_us = 5 * SECOND,
      .scan_us = 150000,
      .margin_db = MARGIN_DB,
      .join_us = 300000,
      .search_every_us = 5 * SECOND,
    };

    roam_Class students = {HEADCOUNT, habits, room_area(room), {&move, 1, 0}};
    EXPECT(roam_Campus_add_class(campus, &students).kind == roam_IntOrMoveOutOfOrder_ok);
  }
}

static const roam_Reading *find_reading(roam_ReadingList readings, int64_t access_point) {
  for (size_t i = 0; i < readings.size; i++) {
    if (readings.data[i].access_point == access_point) return &readings.data[i];
  }

  return NULL;
}

// Returns how many devices left a working connection, whether they switched or were handed on.
static long check_margins(const roam_Campus *campus, roam_DeviceReportList before, roam_DeviceReportList after) {
  long moves = 0;
  for (size_t i = 0; i < after.size; i++) {
    roam_ReadingOrNone was = before.data[i].link, is = after.data[i].link;
    if (!was.is_some || (is.is_some && is.value.access_point == was.value.access_point)) continue;

    roam_ReadingList audible = roam_Campus_survey(campus, &after.data[i].position);
    bool still_worked = find_reading(audible, was.value.access_point) != NULL;
    roam_drop_ReadingList(&audible);
    if (!still_worked) continue;

    roam_ReadingListOrNone scan = roam_Campus_last_scan(campus, i);
    EXPECT(is.is_some && scan.is_some);
    const roam_Reading *left = find_reading(scan.value, was.value.access_point);
    const roam_Reading *joined = find_reading(scan.value, is.value.access_point);
    EXPECT(left && joined && joined->signal_dbm - left->signal_dbm >= MARGIN_DB);
    roam_drop_ReadingListOrNone(&scan);
    moves++;
  }

  return moves;
}

static void check_loads(const roam_Campus *campus, roam_DeviceReportList devices) {
  int64_t attached = 0;
  for (size_t i = 0; i < devices.size; i++) {
    attached += devices.data[i].link.is_some;
    EXPECT(devices.data[i].link.is_some || devices.data[i].speed_kbps == 0);
  }

  roam_AccessPointReportList loads = roam_Campus_access_points(campus);
  for (size_t i = 0; i < loads.size; i++) {
    attached -= loads.data[i].attached_devices;
    EXPECT(loads.data[i].airtime_us <= loads.data[i].group_airtime_us);
    EXPECT(loads.data[i].group_airtime_us <= SECOND);
  }

  EXPECT(attached == 0);
  roam_drop_AccessPointReportList(&loads);
}

static long count_handed_on(const roam_Campus *campus, size_t devices) {
  long count = 0;
  for (size_t device = 0; device < devices; device++) {
    roam_GapListOrNone gaps = roam_Campus_gaps(campus, device);
    for (size_t i = 0; i < gaps.value.size; i++) count += gaps.value.data[i].cause == roam_GapCause_handed_on;
    roam_drop_GapListOrNone(&gaps);
  }

  return count;
}

int main(int argc, char **argv) {
  if (argc > 3) storeys = atoi(argv[3]);
  if (argc > 4) level_dbm = (roam_IntOrNone){true, atoi(argv[4])};
  if (argc < 3 || argc > 5 || atoi(argv[1]) < 1 || atoi(argv[2]) < 1 || storeys < 1 || storeys > 201) {
    fputs("usage: whole_campus BUILDINGS SECONDS [STOREYS [LEVEL]]\n", stderr);
    return 2;
  }

  int rooms = atoi(argv[1]) * storeys * ROOMS, seconds = atoi(argv[2]);
  roam_Campus campus;
  make_campus(rooms, &campus);
  add_classes(rooms, &campus);

  long moves = 0;
  clock_t ticking = 0;
  roam_DeviceReportList before = roam_Campus_devices(&campus);
  for (int i = 0; i < seconds; i++) {
    clock_t start = clock();
    roam_Campus_tick(&campus);
    ticking += clock() - start;

    roam_DeviceReportList after = roam_Campus_devices(&campus);
    moves += check_margins(&campus, before, after);
    check_loads(&campus, after);
    roam_drop_DeviceReportList(&before);
    before = after;
  }

  long long received_bits = 0, reported_switches = 0, reported_handed_on = 0;
  for (size_t i = 0; i < before.size; i++) {
    received_bits += before.data[i].received_bits;
    reported_switches += before.data[i].switches;
    reported_handed_on += before.data[i].handed_on_moves;
  }

  printf("%zu devices made %ld moves and received %lld bits.\n", before.size, moves, received_bits);

  long handed_on = count_handed_on(&campus, before.size);
  EXPECT(handed_on <= (level_dbm.is_some ? moves : 0));
  EXPECT(reported_handed_on == handed_on && reported_switches == moves - handed_on);
  if (level_dbm.is_some) printf("%ld of the moves were handed on.\n", handed_on);

  fprintf(stderr, "A tick took %.1f ms.\n", 1000.0 * ticking / CLOCKS_PER_SEC / seconds);
  roam_drop_DeviceReportList(&before);
  roam_drop_Campus(&campus);
}
