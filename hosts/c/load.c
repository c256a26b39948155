// Times the built library under heavy loads, and checks that every packet comes back exactly once.
#include <stdio.h>
#include <stdlib.h>
#include <time.h>
#include "shaper.h"

enum { PACKETS = 2000000, SIZE = 125 };  // At a gigabit, one of these takes a microsecond.

static void hand_back(bool *is_back, shaper_Packet packet) {
  if (is_back[packet.id]) {
    fprintf(stderr, "Packet %llu came back twice.\n", (unsigned long long)packet.id);
    exit(1);
  }
  is_back[packet.id] = true;
}

// Offers `overload` times what a gigabit line can carry, spread at random over stations and flows.
// It also clears a station `clearings` times.
static void run(const char *name, uint16_t stations, uint64_t flows, int overload, int percent_marked, int clearings) {
  shaper_Settings settings = shaper_default_settings(stations, 1000000000, 1000000000);
  shaper_ShaperOrBadSettings made = shaper_Shaper_new(&settings);
  bool *is_back = calloc(PACKETS, sizeof *is_back);
  if (made.kind != shaper_ShaperOrBadSettings_ok || !is_back) exit(1);

  clock_t start = clock();
  uint64_t seed = 1;
  for (uint64_t id = 0; id < PACKETS; id++) {
    int64_t now = id / overload;
    seed = seed * 6364136223846793005 + 1442695040888963407;
    shaper_Packet packet = {.id = id, .flow = (seed >> 16) % flows, .size = SIZE, .station = (seed >> 44) % stations};
    packet.is_marked = (int)(id % 100) < percent_marked;
    shaper_Arrival arrival = shaper_Shaper_enqueue(&made.ok, &packet, now);
    if (arrival.kind == shaper_Arrival_displaced) hand_back(is_back, arrival.displaced);
    else if (arrival.kind != shaper_Arrival_queued) hand_back(is_back, packet);

    if (clearings > 0 && id % (PACKETS / clearings) == 0) {
      for (shaper_PacketOrNone left; (left = shaper_Shaper_clear(&made.ok, packet.station)).is_some;) {
        hand_back(is_back, left.value);
      }
    }

    for (;;) {
      shaper_Step step = shaper_Shaper_next(&made.ok, now);
      if (step.kind == shaper_Step_send) hand_back(is_back, step.send);
      else if (step.kind == shaper_Step_drop) hand_back(is_back, step.drop);
      else break;
    }
  }

  for (shaper_PacketOrNone left; (left = shaper_Shaper_discard(&made.ok)).is_some;) hand_back(is_back, left.value);
  printf("%-45s %5.0f ns a packet\n", name, 1e9 * (clock() - start) / CLOCKS_PER_SEC / PACKETS);

  for (int id = 0; id < PACKETS; id++) {
    if (is_back[id]) continue;
    fprintf(stderr, "Packet %d never came back.\n", id);
    exit(1);
  }
  free(is_back);
  shaper_drop_Shaper(&made.ok);
}

int main(void) {
  run("60 stations of 20 flows, at the line's rate", 60, 20, 1, 0, 0);
  run("60 stations of 20 flows, at twice the rate", 60, 20, 2, 0, 0);
  run("1 station, with a new flow for each packet", 1, UINT64_MAX, 10, 0, 0);
  run("1 station, flooding 800 flows", 1, 800, 10, 0, 0);
  run("65,535 stations of 20 flows, flooding", UINT16_MAX, 20, 10, 0, 0);
  run("60 stations at twice the rate, 30% marked", 60, 20, 2, 30, 0);
  run("1 station, with new flows, 30% marked", 1, UINT64_MAX, 10, 30, 0);
  run("65,535 stations, flooding, 30% marked", UINT16_MAX, 20, 10, 30, 0);
  run("60 stations, flooding, 1,000 clearings", 60, 20, 10, 30, 1000);
  run("65,535 stations, flooding, 1,000 clearings", UINT16_MAX, 20, 10, 30, 1000);
}
