// Tests what the customers get from the router of router.h, in simulated cafes.
#include "expect.h"
#include "router.h"

enum { LONGER_ROUTE = PHASES - 1 };

typedef struct { double least_percent_used, most_speed_ratio; } Goal;

static const Goal usual_goal = {.least_percent_used = 75, .most_speed_ratio = 1.3};

// Each figure is judged as cafe.c's table would show it.
static double shown(double figure, int decimals) {
  char text[32];
  snprintf(text, sizeof text, "%.*f", decimals, figure);
  return atof(text);
}

// Without the shaper, games have to suffer. With it, the line has to be mostly full and evenly
// shared between the station with one flow and the one with eight, and games have to be quick.
static void check_cafe(const char *name, Cafe cafe, Goal longer_route_goal) {
  Outcomes without = run_cafe(cafe, false), with = run_cafe(cafe, true);
  for (int phase = 0; phase < PHASES; phase++) {
    printf("%s cafe, phase %d\n", name, phase + 1);
    Outcome plain = without.of_phase[phase], shaped = with.of_phase[phase];
    Goal goal = phase == LONGER_ROUTE ? longer_route_goal : usual_goal;
    EXPECT(shown(plain.median_lag, 1) > 100);
    EXPECT(shown(shaped.percent_used, 0) >= goal.least_percent_used);
    EXPECT(shown(shaped.eight_flows_speed, 1) < goal.most_speed_ratio * shown(shaped.one_flow_speed, 1));
    EXPECT(shown(shaped.median_lag, 1) < 5 && shown(shaped.nine_in_ten_lag, 1) < 25 && shaped.games_lost == 0);

    bool does_uploader_play = cafe.players >= STATIONS - 1;
    if (does_uploader_play) EXPECT(shown(plain.uploaders_lag, 1) > 100 && shown(shaped.uploaders_lag, 1) < 5);
  }
}

// The router doesn't know these games' port, and neither uploader plays.
static void test_unmarked_games(void) {
  check_cafe("unmarked", (Cafe){.players = STATIONS - 2, .game_port = 9, .servers = 1}, usual_goal);
}

// On the longer route, the lone upload leaves some of its share unused, so the other station gets
// about 1.3 times as much, marks or no.
static void test_marked_games(void) {
  check_cafe("marked", usual_cafe, (Goal){.least_percent_used = 72, .most_speed_ratio = 1.4});
}

// The jitter alone moves that phase's use of the line from 72% to 78%, so it's judged over many runs.
static void test_the_longer_route_with_other_jitter(void) {
  enum { RUNS = 20 };
  double total = 0;
  int runs_at_goal = 0;
  for (int run = 0; run < RUNS; run++) {
    Cafe cafe = usual_cafe;
    cafe.jitter_seed = run;
    double percent_used = shown(run_cafe(cafe, true).of_phase[LONGER_ROUTE].percent_used, 0);
    total += percent_used;
    if (percent_used >= usual_goal.least_percent_used) runs_at_goal++;
  }

  printf("longer route: %.1f%% used on average, and %d runs of %d at the goal\n", total / RUNS, runs_at_goal, RUNS);
  EXPECT(total / RUNS >= 74);
  EXPECT(runs_at_goal >= 8);
}

int main(void) {
  test_unmarked_games();
  test_marked_games();
  test_the_longer_route_with_other_jitter();
  puts("passed");
}
