// A cafe's router, which is the caller to start your own from. In a real one, frames would come
// from a network card or a TUN device, and the time from CLOCK_MONOTONIC.
#include "shaper.h"
#include "world.h"

static shaper_Shaper shaper;
static bool is_shaping;
static int64_t wake_at = INT64_MAX;

// A packet's id is the address of its frame.
static Frame *frame_of(shaper_Packet packet) { return (Frame *)(uintptr_t)packet.id; }

// Sends and drops whatever is due, and sets the timer.
static void release(int64_t now) {
  for (;;) {
    shaper_Step step = shaper_Shaper_next(&shaper, now);
    switch (step.kind) {
    case shaper_Step_send: send_frame(frame_of(step.send)); break;
    case shaper_Step_drop: drop_frame(frame_of(step.drop)); break;
    case shaper_Step_wait_until: wake_at = step.wait_until; return;
    case shaper_Step_idle: wake_at = INT64_MAX; return;
    }
  }
}

static void frame_arrived(Frame *frame, int64_t now) {
  if (!is_shaping) {
    send_frame(frame);
    return;
  }

  shaper_Packet packet = {.id = (uintptr_t)frame, .flow = frame->flow, .size = frame->size, .station = frame->station};
  packet.is_marked = frame->port == GAME_PORT;
  shaper_Arrival arrival = shaper_Shaper_enqueue(&shaper, &packet, now);
  if (arrival.kind == shaper_Arrival_displaced) drop_frame(frame_of(arrival.displaced));
  else if (arrival.kind != shaper_Arrival_queued) drop_frame(frame);
  release(now);
}

static void ping_returned(int server, int64_t round_trip, int64_t now) {
  if (!is_shaping) return;
  shaper_Shaper_report_round_trip(&shaper, server, round_trip, now);
  release(now);
}

static void start_shaper(void) {
  shaper_Settings settings = shaper_default_settings(STATIONS, 2000000, 20000000);
  shaper_ShaperOrBadSettings made = shaper_Shaper_new(&settings);
  if (made.kind != shaper_ShaperOrBadSettings_ok) {
    fprintf(stderr, "The settings were refused, for reason %d.\n", made.failed);
    exit(1);
  }

  shaper = made.ok;
  is_shaping = true;
}

static void stop_shaper(void) {
  for (shaper_PacketOrNone left; (left = shaper_Shaper_discard(&shaper)).is_some;) free(frame_of(left.value));
  shaper_drop_Shaper(&shaper);
  is_shaping = false;
  wake_at = INT64_MAX;
}

// Runs a cafe through all its phases, with the shaper or without it.
static Outcomes run_cafe(Cafe cafe, bool is_shaped) {
  start_world(cafe);
  if (is_shaped) start_shaper();

  while (world.now < (int64_t)PHASES * PHASE_LENGTH) {
    // Pings go straight to the modem, so that they measure only the delay upstream. They go to
    // each server in turn, since the rate falls to its lowest if none answers.
    if (world.now % (50 * MS) == 0) send_frame(new_ping(world.now / (50 * MS) % cafe.servers));
    if (world.now >= wake_at) release(world.now);
    tick_world();
  }

  if (is_shaped) stop_shaper();
  return end_world();
}
