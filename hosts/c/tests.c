// Tests the library as a C program sees it.
#include <stdio.h>
#include <stdlib.h>
#include <string.h>
#include "roam.h"

#define EXPECT(condition) \
  ((condition) ? (void)0 : (printf("tests.c:%d: failed: %s\n", __LINE__, #condition), exit(1)))

#define COUNT(array) (sizeof(array) / sizeof((array)[0]))

enum { SECOND = 1000000, STOREY_CM = 400 };

// Two access points 100 m apart along a corridor, with a door between them.
static const roam_Wall door = {.from = {5000, -200, 0}, .to = {5000, 200, 0}, .loss_db = 3};
static const roam_AccessPoint access_points[] = {
  {.position = {0, 0, 0}, .channel = 1, .power_dbm = 20},
  {.position = {10000, 0, 0}, .channel = 6, .power_dbm = 20},
};

static void make_corridor(roam_Campus *campus) {
  roam_Campus_new((roam_WallSlice){&door, 1}, (roam_FloorSlice){0}, STOREY_CM,
                  (roam_AccessPointSlice){access_points, 2}, SECOND, 1, campus);
}

static void test_survey(void) {
  roam_Campus campus;
  make_corridor(&campus);

  roam_ReadingList heard = roam_Campus_survey(&campus, &(roam_Point){1000, 0, 0});
  EXPECT(heard.size == 2 && heard.data[0].signal_dbm == -50 && heard.data[1].signal_dbm == -82);
  roam_drop_ReadingList(&heard);
  roam_drop_Campus(&campus);
}

// A site with one of everything, for a test to put a value out of range in.
typedef struct {
  roam_Wall wall;
  roam_Floor floor;
  int64_t storey_height_cm;
  roam_AccessPoint access_point;
} Site;

static const Site good_site = {
  .wall = {.from = {0, 0, 0}, .to = {100, 0, 0}, .loss_db = 3},
  .floor = {.area = {{0, 0, 1}, {100, 100, 1}}, .loss_db = 10},
  .storey_height_cm = STOREY_CM,
  .access_point = {.position = {0, 0, 0}, .channel = 1, .power_dbm = 20},
};

static bool accepts(const Site *site) {
  roam_Campus campus;
  roam_TryStatus status = roam_try_Campus_new(
    NULL, (roam_WallSlice){&site->wall, 1}, (roam_FloorSlice){&site->floor, 1}, site->storey_height_cm,
    (roam_AccessPointSlice){&site->access_point, 1}, SECOND, 1, &campus);
  if (status == roam_RETURNED) roam_drop_Campus(&campus);
  return status == roam_RETURNED;
}

// Whether one of a site's numbers may be at either end of a range, and not just past it.
static bool has_range(Site *site, int64_t *number, int64_t least, int64_t most) {
  const int64_t before = *number, values[] = {least - 1, least, most, most + 1};
  bool is_right = true;
  for (size_t i = 0; i < COUNT(values); i++) {
    *number = values[i];
    is_right &= accepts(site) == (least <= values[i] && values[i] <= most);
  }

  *number = before;
  return is_right;
}

static void test_unknown_channel(void) {
  Site site = good_site;
  site.access_point.channel = 20;
  EXPECT(accepts(&good_site) && !accepts(&site));
}

static void test_storey_ranges(void) {
  Site site = good_site;
  EXPECT(has_range(&site, &site.storey_height_cm, 200, 2000));
  const int64_t heights_cm[] = {200, STOREY_CM, 2000};
  for (size_t i = 0; i < COUNT(heights_cm); i++) {
    site.storey_height_cm = heights_cm[i];
    EXPECT(has_range(&site, &site.access_point.position.storey, -10, 200));
  }

  site.wall.to.storey = 1;
  EXPECT(!accepts(&site));

  roam_Campus campus;
  make_corridor(&campus);
  roam_ReadingList heard;
  EXPECT(roam_try_Campus_survey(NULL, &campus, &(roam_Point){0, 0, 201}, &heard) != roam_RETURNED);
  roam_drop_Campus(&campus);
}

static void test_floor_ranges(void) {
  Site site = good_site;
  EXPECT(has_range(&site, &site.floor.loss_db, 0, 200));

  const roam_Area bad_areas[] = {
    {{0, 0, 201}, {100, 100, 201}},  // Too high.
    {{0, 0, 1}, {100, 100, 2}},      // On two storeys.
    {{100, 100, 1}, {0, 0, 1}},      // With its corners swapped.
  };

  for (size_t i = 0; i < COUNT(bad_areas); i++) {
    site.floor.area = bad_areas[i];
    EXPECT(!accepts(&site));
  }
}

static void test_level_range(void) {
  Site site = good_site;
  roam_IntOrNone *level = &site.access_point.hand_on_below_dbm;
  *level = (roam_IntOrNone){true, 0};
  EXPECT(!accepts(&site) && has_range(&site, &level->value, -81, -30));

  // With no level, the number isn't looked at.
  *level = (roam_IntOrNone){false, 0};
  EXPECT(accepts(&site));
  *level = (roam_IntOrNone){false, 99};
  EXPECT(accepts(&site));
}

static const roam_Habits clingy = {
  .wanted_kbps = 100000,
  .power_dbm = 15,
  .scan_below_dbm = -90,
  .margin_db = 6,
  .join_us = 250000,
};

// A walk at one meter a second, to a point along the corridor.
static roam_Move stroll(int64_t leaves_at_us, int64_t x_cm) {
  roam_Point to = {x_cm, 0, 0};
  return (roam_Move){
    .leaves_at_us = leaves_at_us, .to = {to, to}, .slowest_cm_per_s = 100, .fastest_cm_per_s = 100,
  };
}

static void run_until(roam_Campus *campus, int64_t until_us) {
  while (roam_Campus_elapsed_us(campus) < until_us) roam_Campus_tick(campus);
}

static void test_clingy_walk(void) {
  roam_Campus campus;
  make_corridor(&campus);
  roam_Move move = stroll(0, 10000);
  roam_Class walker = {.headcount = 1, .habits = clingy, .moves = {.data = &move, .size = 1}};
  roam_IntOrMoveOutOfOrder first = roam_Campus_add_class(&campus, &walker);
  EXPECT(first.kind == roam_IntOrMoveOutOfOrder_ok && first.ok == 0);

  // At 90 m it still has its first access point, and uses all of that channel.
  run_until(&campus, 91 * SECOND);
  roam_HogList hogs = roam_Campus_hogs(&campus, -75);
  EXPECT(hogs.size == 1 && hogs.data[0].distance_cm == 9000 && hogs.data[0].airtime_us == SECOND);
  EXPECT(hogs.data[0].better.is_some && hogs.data[0].better.value.access_point == 1);
  roam_drop_HogList(&hogs);

  roam_GrantList grants = roam_Campus_grants(&campus);
  EXPECT(grants.size == 1 && grants.data[0].groups.size == 1 && grants.data[0].groups.data[0] == 0);
  roam_drop_GrantList(&grants);

  // At 97 m the signal is gone, so it has to join the other one.
  run_until(&campus, 100 * SECOND);
  roam_GapListOrNone gaps = roam_Campus_gaps(&campus, 0);
  EXPECT(gaps.is_some && gaps.value.size == 2);
  roam_Gap gap = gaps.value.data[1];
  EXPECT(gap.cause == roam_GapCause_lost_signal && !gap.is_open);
  EXPECT(gap.start_us == 97 * SECOND && gap.end_us == 97 * SECOND + clingy.join_us);
  roam_drop_GapListOrNone(&gaps);

  roam_DeviceReportList devices = roam_Campus_devices(&campus);
  EXPECT(devices.data[0].link.value.access_point == 1 && devices.data[0].speed_kbps == 52000);
  roam_drop_DeviceReportList(&devices);
  EXPECT(!roam_Campus_gaps(&campus, 1).is_some);
  roam_drop_Campus(&campus);
}

static void test_short_dead_zone(void) {
  roam_AccessPoint far_apart[] = {{{0, 0, 0}, 1, 20, {0}}, {{24600, 0, 0}, 6, 20, {0}}};
  roam_Campus campus;
  roam_Campus_new((roam_WallSlice){0}, (roam_FloorSlice){0}, STOREY_CM,
                  (roam_AccessPointSlice){far_apart, 2}, SECOND / 10, 1, &campus);

  roam_Habits laptop = {
    .wanted_kbps = 100000,
    .power_dbm = 15,
    .scan_below_dbm = -75,
    .scan_every_us = 60 * SECOND,
    .scan_us = 100000,
    .margin_db = 8,
    .join_us = 300000,
    .search_every_us = SECOND,
  };

  roam_Move move = stroll(0, 20000);
  move.slowest_cm_per_s = move.fastest_cm_per_s = 140;
  roam_Class walker = {1, laptop, {{11000, 0, 0}, {11000, 0, 0}}, {.data = &move, .size = 1}};
  EXPECT(roam_Campus_add_class(&campus, &walker).kind == roam_IntOrMoveOutOfOrder_ok);

  run_until(&campus, 90 * SECOND);
  roam_GapListOrNone gaps = roam_Campus_gaps(&campus, 0);
  EXPECT(gaps.is_some && gaps.value.size == 2);
  EXPECT(gaps.value.data[1].start_us == 8 * SECOND && gaps.value.data[1].end_us == 11400000);
  roam_drop_GapListOrNone(&gaps);
  roam_drop_Campus(&campus);
}

static void test_handing_on(void) {
  roam_AccessPoint halls[] = {
    {.position = {0, 0, 0}, .channel = 1, .power_dbm = 20, .hand_on_below_dbm = {true, -70}},
    {.position = {6000, 0, 0}, .channel = 6, .power_dbm = 20},
  };

  roam_Campus campus;
  roam_Campus_new((roam_WallSlice){0}, (roam_FloorSlice){0}, STOREY_CM,
                  (roam_AccessPointSlice){halls, 2}, SECOND / 10, 1, &campus);

  roam_Move move = stroll(0, 5900);
  roam_Class walker = {1, clingy, {{100, 0, 0}, {100, 0, 0}}, {.data = &move, .size = 1}};
  EXPECT(roam_Campus_add_class(&campus, &walker).kind == roam_IntOrMoveOutOfOrder_ok);

  run_until(&campus, 70 * SECOND);
  roam_GapListOrNone gaps = roam_Campus_gaps(&campus, 0);
  EXPECT(gaps.is_some && gaps.value.size == 2);
  EXPECT(gaps.value.data[1].cause == roam_GapCause_handed_on && gaps.value.data[1].start_us == 47300000);
  roam_drop_GapListOrNone(&gaps);
  roam_drop_Campus(&campus);

  // A tool may have stored the older causes by number.
  EXPECT(roam_GapCause_first_join == 0 && roam_GapCause_lost_signal == 1 && roam_GapCause_switched == 2);
}

static void test_bad_classes_change_nothing(void) {
  roam_Campus campus;
  make_corridor(&campus);
  roam_Move moves[] = {stroll(SECOND, 100), stroll(0, 200)};
  roam_Class students = {.headcount = 3, .habits = clingy, .moves = {.data = moves, .size = 2}};
  roam_IntOrMoveOutOfOrder added = roam_Campus_add_class(&campus, &students);
  EXPECT(added.kind == roam_IntOrMoveOutOfOrder_failed && added.failed.move == 1);

  moves[1] = stroll(SECOND, 200);
  moves[1].slowest_cm_per_s = 0;
  EXPECT(roam_try_Campus_add_class(NULL, &campus, &students, &added) != roam_RETURNED);

  moves[1] = stroll(SECOND, 200);
  moves[1].to.high.x_cm = 0;
  EXPECT(roam_try_Campus_add_class(NULL, &campus, &students, &added) != roam_RETURNED);

  // A room is on one storey, and so is each point of a route.
  moves[1] = stroll(SECOND, 200);
  moves[1].to.high.storey = 1;
  EXPECT(roam_try_Campus_add_class(NULL, &campus, &students, &added) != roam_RETURNED);

  moves[1] = stroll(SECOND, 200);
  moves[1].via = (roam_PointList){.data = &(roam_Point){0, 0, -11}, .size = 1};
  EXPECT(roam_try_Campus_add_class(NULL, &campus, &students, &added) != roam_RETURNED);

  moves[1] = stroll(SECOND, 200);
  students.room.high.storey = 1;
  EXPECT(roam_try_Campus_add_class(NULL, &campus, &students, &added) != roam_RETURNED);

  students.room.high.storey = 0;
  EXPECT(roam_try_Campus_add_class(NULL, &campus, &students, &added) == roam_RETURNED);
  EXPECT(added.kind == roam_IntOrMoveOutOfOrder_ok && added.ok == 0);
  roam_drop_Campus(&campus);
}

// One laptop reads behind a thick wall.
static const roam_Class reader = {
  .headcount = 1,
  .habits = {.wanted_kbps = 20000, .power_dbm = 15, .scan_below_dbm = -85, .margin_db = 8},
  .room = {{1000, 0, 0}, {1000, 0, 0}},
};

static void make_reading_room(roam_Heap *heap, roam_Campus *campus) {
  roam_Wall wall = {.from = {500, -900, 0}, .to = {500, 900, 0}, .loss_db = 30};
  EXPECT(roam_try_Campus_new(heap, (roam_WallSlice){&wall, 1}, (roam_FloorSlice){0}, STOREY_CM,
                             (roam_AccessPointSlice){access_points, 1}, SECOND / 10, 1, campus) == roam_RETURNED);

  roam_IntOrMoveOutOfOrder first;
  EXPECT(roam_try_Campus_add_class(heap, campus, &reader, &first) == roam_RETURNED);
}

static void test_reaching_the_limit(void) {
  roam_Heap heap = {.limit = 64 << 20};
  roam_Campus campus;
  make_reading_room(&heap, &campus);

  roam_Class everyone = reader;
  everyone.headcount = 4000000000;
  roam_IntOrMoveOutOfOrder first;
  EXPECT(roam_try_Campus_add_class(&heap, &campus, &everyone, &first) == roam_OUT_OF_MEMORY);
  EXPECT(heap.size == 0 && roam_try_Campus_tick(&heap, &campus) == roam_HEAP_LOST);

  // A new heap starts afresh, and a plain call's report is outside its limit.
  roam_Heap next = {.limit = 64 << 20};
  make_reading_room(&next, &campus);
  EXPECT(roam_try_Campus_tick(&next, &campus) == roam_RETURNED);
  size_t held = next.size;
  roam_DeviceReportList devices = roam_Campus_devices(&campus);
  EXPECT(devices.size == 1 && devices.data[0].speed_kbps == 4333 && next.size == held);
  roam_drop_DeviceReportList(&devices);
  EXPECT(roam_try_drop_Campus(&next, &campus) == roam_RETURNED && next.size == 0);
}

// These two take unchecked data as the README's example does, and return false if it's refused.
static bool add_under_limit(roam_Heap *heap, roam_Campus *campus, const roam_Class *students) {
  if (roam_try_check_class(NULL, students) != roam_RETURNED) return false;
  roam_IntOrMoveOutOfOrder first;
  EXPECT(roam_try_Campus_add_class(heap, campus, students, &first) == roam_RETURNED);
  return first.kind == roam_IntOrMoveOutOfOrder_ok;
}

static bool survey_under_limit(roam_Heap *heap, const roam_Campus *campus, const roam_Point *point) {
  if (roam_try_check_point(NULL, point) != roam_RETURNED) return false;
  roam_ReadingList heard;
  EXPECT(roam_try_Campus_survey(heap, campus, point, &heard) == roam_RETURNED);
  EXPECT(roam_try_drop_ReadingList(heap, &heard) == roam_RETURNED);
  return true;
}

// Gives a class and a point to a running campus under a limit. Each has to be refused just if a spare
// campus refuses it, and the run has to go on. Returns whether either was refused.
static bool is_refused_harmlessly(const roam_Class *students, const roam_Point *point) {
  roam_Heap spare_heap = {0};
  roam_Campus spare;
  make_reading_room(&spare_heap, &spare);
  roam_ReadingList heard;
  bool is_good_point = roam_try_Campus_survey(NULL, &spare, point, &heard) == roam_RETURNED;
  if (is_good_point) roam_drop_ReadingList(&heard);
  roam_IntOrMoveOutOfOrder first;
  bool is_good_class = roam_try_Campus_add_class(&spare_heap, &spare, students, &first) == roam_RETURNED
    && first.kind == roam_IntOrMoveOutOfOrder_ok;
  roam_free_heap(&spare_heap);

  roam_Heap heap = {.limit = 64 << 20};
  roam_Campus campus;
  make_reading_room(&heap, &campus);
  EXPECT(roam_try_Campus_tick(&heap, &campus) == roam_RETURNED);
  EXPECT(add_under_limit(&heap, &campus, students) == is_good_class);
  EXPECT(survey_under_limit(&heap, &campus, point) == is_good_point);

  roam_DeviceReportList devices;
  EXPECT(roam_try_Campus_devices(&heap, &campus, &devices) == roam_RETURNED);
  EXPECT(devices.size == 1 + (is_good_class ? students->headcount : 0));
  EXPECT(devices.data[0].received_bits == 433300);
  EXPECT(roam_try_drop_DeviceReportList(&heap, &devices) == roam_RETURNED);
  EXPECT(roam_try_Campus_tick(&heap, &campus) == roam_RETURNED);
  EXPECT(roam_try_drop_Campus(&heap, &campus) == roam_RETURNED && heap.size == 0);
  return !is_good_class || !is_good_point;
}

static void test_any_mistyped_value(void) {
  roam_Point surveyed = {1000, 0, 0}, route[] = {{0, 100, 0}, {100, 100, 0}};
  roam_Move moves[] = {stroll(0, 100), stroll(SECOND, 200)};
  moves[1].via = (roam_PointList){.data = route, .size = 2};
  roam_Class students = reader;
  students.moves = (roam_MoveList){.data = moves, .size = 2};

  // Each 64-bit word of these is mistyped in turn. That's every number but the headcount and the lists' sizes.
  struct { void *start, *end; } parts[] = {
    {&surveyed, &surveyed + 1}, {route, route + 2}, {&students.habits, &students.moves},
    {&moves[0], &moves[0].via}, {&moves[0].to, &moves[1].via}, {&moves[1].to, moves + 2},
  };

  // These are on both sides of each end of each range.
  const int64_t values[] = {
    INT64_MIN, -1000000001, -1000000000, -31, -30, -11, -10, -1, 0, 1, 40, 41, 200, 201, 10000, 10001,
    1000000000, 1000000001, 1000000000000000, 1000000000000001, INT64_MAX,
  };

  int never_refused = 0;
  for (size_t part = 0; part < COUNT(parts); part++) {
    for (char *word = parts[part].start; word < (char *)parts[part].end; word += sizeof(int64_t)) {
      int64_t right;
      memcpy(&right, word, sizeof right);
      int refusals = 0;
      for (size_t i = 0; i < COUNT(values); i++) {
        memcpy(word, &values[i], sizeof right);
        refusals += is_refused_harmlessly(&students, &surveyed);
      }

      memcpy(word, &right, sizeof right);
      never_refused += refusals == 0;
    }
  }

  // Only `wanted_kbps` and `scan_below_dbm` may have any value.
  EXPECT(never_refused == 2 && !is_refused_harmlessly(&students, &surveyed));
}

int main(void) {
  test_survey();
  test_unknown_channel();
  test_storey_ranges();
  test_floor_ranges();
  test_level_range();
  test_clingy_walk();
  test_short_dead_zone();
  test_handing_on();
  test_bad_classes_change_nothing();
  test_reaching_the_limit();
  test_any_mistyped_value();
  puts("The C tests passed.");
}
