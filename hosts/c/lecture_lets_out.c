// A demo. Sixty students walk from the west hall to the east hall, while twenty stay behind to work.
// It runs once with laptops that cling to their access point, and once with laptops that roam.
//
//     +--------------+                +--------------+
//     |  west hall   |                |  east hall   |
//     |      0       |                |      2       |
//     +---------  ---+----------------+---  ---------+
//                        corridor  1
#include <inttypes.h>
#include <stdio.h>
#include <stdlib.h>
#include "roam.h"

#define COUNT(array) (sizeof(array) / sizeof((array)[0]))

enum { SECOND = 1000000, TICK_US = SECOND / 2, SEED = 7, STAYERS = 20, WALKERS = 60, WEAK_DBM = -75 };

// Everything is on one storey, and it makes no difference which.
#ifndef STOREY
#define STOREY 0
#endif

// Positions are in centimeters.
enum { STOREY_CM = 400 };
static const roam_Wall walls[] = {
  {{0, 0, STOREY}, {1300, 0, STOREY}, 4},
  {{1500, 0, STOREY}, {4500, 0, STOREY}, 4},
  {{4700, 0, STOREY}, {6000, 0, STOREY}, 4},
  {{0, 0, STOREY}, {0, 1500, STOREY}, 12},
  {{0, 1500, STOREY}, {2000, 1500, STOREY}, 12},
  {{2000, 1500, STOREY}, {2000, 0, STOREY}, 4},
  {{4000, 0, STOREY}, {4000, 1500, STOREY}, 4},
  {{4000, 1500, STOREY}, {6000, 1500, STOREY}, 12},
  {{6000, 1500, STOREY}, {6000, 0, STOREY}, 12},
};

static const roam_AccessPoint access_points[] = {
  {.position = {1000, 750, STOREY}, .channel = 1, .power_dbm = 20},
  {.position = {3000, -200, STOREY}, .channel = 6, .power_dbm = 20},
  {.position = {5000, 750, STOREY}, .channel = 11, .power_dbm = 20},
};

static const roam_Area west_seats = {{100, 200, STOREY}, {1900, 1400, STOREY}};
static const roam_Area east_seats = {{4100, 200, STOREY}, {5900, 1400, STOREY}};

static void add_class(roam_Campus *campus, roam_Class students) {
  if (roam_Campus_add_class(campus, &students).kind == roam_IntOrMoveOutOfOrder_ok) return;
  fputs("A class's moves are out of order.\n", stderr);
  exit(1);
}

static void add_students(roam_Campus *campus, int scan_below_dbm) {
  roam_Habits laptop = {
    .wanted_kbps = 600,
    .power_dbm = 15,
    .scan_below_dbm = scan_below_dbm,
    .scan_every_us = 10 * SECOND,
    .scan_us = 150000,
    .margin_db = 8,
    .join_us = 300000,
    .search_every_us = 10 * SECOND,
  };

  roam_Point route[] = {{1400, 100, STOREY}, {1400, -150, STOREY}, {4600, -150, STOREY}, {4600, 100, STOREY}};
  roam_Move to_east_hall = {
    .leaves_at_us = 20 * SECOND,
    .straggle_us = 40 * SECOND,
    .via = {.data = route, .size = COUNT(route)},
    .to = east_seats,
    .slowest_cm_per_s = 100,
    .fastest_cm_per_s = 160,
  };

  roam_MoveList moves = {.data = &to_east_hall, .size = 1};
  add_class(campus, (roam_Class){.headcount = STAYERS, .habits = laptop, .room = west_seats});
  add_class(campus, (roam_Class){.headcount = WALKERS, .habits = laptop, .room = west_seats, .moves = moves});
}

static void print_row(const roam_Campus *campus) {
  roam_DeviceReportList devices = roam_Campus_devices(campus);
  int64_t stayers_kbps = 0, walkers_kbps = 0;
  for (size_t i = 0; i < devices.size; i++) {
    *(i < STAYERS ? &stayers_kbps : &walkers_kbps) += devices.data[i].speed_kbps;
  }

  printf("%4" PRId64 " s %7" PRId64 " %7" PRId64, roam_Campus_elapsed_us(campus) / SECOND,
         stayers_kbps / STAYERS, walkers_kbps / WALKERS);
  roam_drop_DeviceReportList(&devices);

  roam_AccessPointReportList loads = roam_Campus_access_points(campus);
  for (size_t i = 0; i < loads.size; i++) {
    roam_AccessPointReport load = loads.data[i];
    printf("  %3" PRId64 " %3.0f%%", load.attached_devices, 100.0 * load.airtime_us / TICK_US);
  }

  putchar('\n');
  roam_drop_AccessPointReportList(&loads);
}

static void print_gaps(const roam_Campus *campus) {
  int count = 0;
  int64_t longest_us = 0;
  for (int device = 0; device < STAYERS + WALKERS; device++) {
    roam_GapListOrNone gaps = roam_Campus_gaps(campus, device);
    for (size_t i = 0; gaps.is_some && i < gaps.value.size; i++) {
      roam_Gap gap = gaps.value.data[i];
      if (gap.cause == roam_GapCause_first_join) continue;
      count++;
      if (gap.end_us - gap.start_us > longest_us) longest_us = gap.end_us - gap.start_us;
    }

    roam_drop_GapListOrNone(&gaps);
  }

  printf("Gaps: %d, the longest %" PRId64 " ms.\n", count, longest_us / 1000);
}

static void print_hogs(const roam_Campus *campus) {
  roam_HogList hogs = roam_Campus_hogs(campus, WEAK_DBM);
  if (hogs.size == 0) {
    puts("Slow, distant devices don't have most of any channel.");
  } else {
    printf("%zu slow, distant devices have %.0f%% of channel %" PRId64 ". The worst are:\n", hogs.size,
           100.0 * hogs.data[0].together_us / TICK_US, hogs.data[0].channel);
  }

  for (size_t i = 0; i < hogs.size && i < 3; i++) {
    roam_Hog hog = hogs.data[i];
    printf("  device %" PRId64 ", %" PRId64 " m from AP %" PRId64 " at %" PRId64 " dBm", hog.device,
           hog.distance_cm / 100, hog.link.access_point, hog.link.signal_dbm);
    if (hog.better.is_some) {
      printf(", though AP %" PRId64 " gives %" PRId64 " dBm", hog.better.value.access_point,
             hog.better.value.signal_dbm);
    }

    putchar('\n');
  }

  roam_drop_HogList(&hogs);
}

static void simulate(int scan_below_dbm) {
  roam_Campus campus;
  roam_Campus_new((roam_WallSlice){walls, COUNT(walls)}, (roam_FloorSlice){0}, STOREY_CM,
                  (roam_AccessPointSlice){access_points, COUNT(access_points)}, TICK_US, SEED, &campus);
  add_students(&campus, scan_below_dbm);

  printf("Laptops that scan below %d dBm\n", scan_below_dbm);
  puts("           mean kbps      devices and airtime");
  puts("  time stayers walkers      AP 0      AP 1      AP 2");
  while (roam_Campus_elapsed_us(&campus) < 140 * SECOND) {
    roam_Campus_tick(&campus);
    if (roam_Campus_elapsed_us(&campus) % (20 * SECOND) == 0) print_row(&campus);
  }

  print_gaps(&campus);
  print_hogs(&campus);
  roam_drop_Campus(&campus);
}

int main(void) {
  simulate(-85);
  putchar('\n');
  simulate(-67);
}
