// Tests the library as a C program sees it.
#include <stdio.h>
#include <stdlib.h>
#include "roam.h"

#define EXPECT(condition) \
  ((condition) ? (void)0 : (printf("tests.c:%d: failed: %s\n", __LINE__, #condition), exit(1)))

enum { SECOND = 1000000 };

// Two access points 100 m apart along a corridor, with a door between them.
static const roam_Wall door = {.from = {5000, -200}, .to = {5000, 200}, .loss_db = 3};
static const roam_AccessPoint access_points[] = {
  {.position = {0, 0}, .channel = 1, .power_dbm = 20},
  {.position = {10000, 0}, .channel = 6, .power_dbm = 20},
};

static void make_corridor(roam_Campus *campus) {
  roam_Campus_new((roam_WallSlice){&door, 1}, (roam_AccessPointSlice){access_points, 2}, SECOND, 1, campus);
}

static void test_survey(void) {
  roam_Campus campus;
  make_corridor(&campus);

  roam_ReadingList heard = roam_Campus_survey(&campus, &(roam_Point){1000, 0});
  EXPECT(heard.size == 2 && heard.data[0].signal_dbm == -50 && heard.data[1].signal_dbm == -82);
  roam_drop_ReadingList(&heard);
  roam_drop_Campus(&campus);
}

static void test_unknown_channel(void) {
  roam_AccessPoint bad = {.channel = 20, .power_dbm = 20};
  roam_Campus campus;
  roam_WallSlice no_walls = {0};
  roam_AccessPointSlice just_bad = {&bad, 1};
  EXPECT(roam_try_Campus_new(NULL, no_walls, just_bad, SECOND, 1, &campus) != roam_RETURNED);
}

int main(void) {
  test_survey();
  test_unknown_channel();
  puts("The C tests passed.");
}
