// Runs the router of router.h in a simulated cafe, once without the shaper and once with it.
#include "router.h"

static void print_rows(const char *name, Outcomes outcomes) {
  for (int phase = 0; phase < PHASES; phase++) {
    Outcome got = outcomes.of_phase[phase];
    printf("%-8s %6.0f %6.0f %8.1f %8.1f %9.1f %8.1f %6d %11.1f\n", name, got.line_speed, got.percent_used,
           got.one_flow_speed, got.eight_flows_speed, got.median_lag, got.nine_in_ten_lag, got.games_lost,
           got.uploaders_lag);
  }
}

int main(void) {
  puts("           line   used   1 flow  8 flows  game lag  9 in 10   game  uploader's");
  puts("         Mbit/s      %   Mbit/s   Mbit/s        ms       ms  drops     lag, ms");
  print_rows("plain", run_cafe(usual_cafe, false));
  print_rows("shaped", run_cafe(usual_cafe, true));
}
