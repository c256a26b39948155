// Tests the built library through its header, as the owner's program would call it.
#include <stdio.h>
#include "expect.h"
#include "shaper.h"

enum { FULL = 1514, RATE = 8000000 };  // At this rate a byte takes a microsecond.

static shaper_Shaper make(shaper_Settings settings) {
  shaper_ShaperOrBadSettings made = shaper_Shaper_new(&settings);
  EXPECT(made.kind == shaper_ShaperOrBadSettings_ok);
  return made.ok;
}

static void test_packets_come_back_whole_and_on_time(void) {
  shaper_Settings settings = shaper_default_settings(UINT16_MAX, RATE, RATE);
  settings.burst = FULL;
  shaper_Shaper shaper = make(settings);
  shaper_Packet packet = {.id = UINT64_MAX, .flow = UINT64_MAX - 1, .size = FULL, .station = UINT16_MAX - 1};
  int64_t now = 1800000000000000;
  for (int i = 0; i < 2; i++) EXPECT(shaper_Shaper_enqueue(&shaper, &packet, now).kind == shaper_Arrival_queued);

  shaper_Step step = shaper_Shaper_next(&shaper, now);
  EXPECT(step.kind == shaper_Step_send);
  EXPECT(step.send.id == packet.id && step.send.flow == packet.flow);
  EXPECT(step.send.size == packet.size && step.send.station == packet.station && !step.send.is_marked);

  step = shaper_Shaper_next(&shaper, now);
  EXPECT(step.kind == shaper_Step_wait_until && step.wait_until == now + FULL);
  EXPECT(shaper_Shaper_next(&shaper, now + FULL).kind == shaper_Step_send);
  EXPECT(shaper_Shaper_next(&shaper, now + FULL).kind == shaper_Step_idle);
  shaper_drop_Shaper(&shaper);
}

static void test_bad_input_is_refused_without_stopping_the_program(void) {
  shaper_Settings settings = shaper_default_settings(2, -1, RATE);
  shaper_ShaperOrBadSettings made = shaper_Shaper_new(&settings);
  EXPECT(made.kind == shaper_ShaperOrBadSettings_failed && made.failed == shaper_BadSettings_bad_rates);

  shaper_Shaper shaper = make(shaper_default_settings(2, RATE, RATE));
  shaper_Packet stranger = {.size = 100, .station = 2}, giant = {.size = UINT32_MAX};
  EXPECT(shaper_Shaper_enqueue(&shaper, &stranger, 0).kind == shaper_Arrival_unknown_station);
  EXPECT(shaper_Shaper_enqueue(&shaper, &giant, 0).kind == shaper_Arrival_bad_size);
  EXPECT(shaper_Shaper_next(&shaper, 0).kind == shaper_Step_idle);
  shaper_drop_Shaper(&shaper);
}

static void test_the_rate_falls_when_pings_stop(void) {
  shaper_Settings settings = shaper_default_settings(2, RATE / 4, RATE);
  settings.start_rate = RATE;
  shaper_Shaper shaper = make(settings);
  int64_t end = (int64_t)1 << 62;
  shaper_Shaper_report_round_trip(&shaper, 0, 30000, end - 3000000);
  EXPECT(shaper_Shaper_next(&shaper, end - 1).kind == shaper_Step_idle && shaper_Shaper_rate(&shaper) == RATE);
  EXPECT(shaper_Shaper_next(&shaper, end).kind == shaper_Step_idle && shaper_Shaper_rate(&shaper) == RATE / 4);
  shaper_drop_Shaper(&shaper);
}

static void test_marked_packets_go_first_and_come_back_marked(void) {
  shaper_Settings settings = shaper_default_settings(1, RATE, RATE);
  EXPECT(settings.game_queue_limit == 100);
  settings.game_queue_limit = 0;
  shaper_ShaperOrBadSettings made = shaper_Shaper_new(&settings);
  EXPECT(made.kind == shaper_ShaperOrBadSettings_failed && made.failed == shaper_BadSettings_no_room);

  settings.game_queue_limit = 2;
  shaper_Shaper shaper = make(settings);
  shaper_Packet upload = {.flow = 1, .size = FULL}, game = {.flow = 2, .size = 100, .is_marked = true};
  EXPECT(shaper_Shaper_enqueue(&shaper, &upload, 0).kind == shaper_Arrival_queued);
  for (int i = 0; i < 2; i++) EXPECT(shaper_Shaper_enqueue(&shaper, &game, 0).kind == shaper_Arrival_queued);
  shaper_Arrival arrival = shaper_Shaper_enqueue(&shaper, &game, 0);
  EXPECT(arrival.kind == shaper_Arrival_displaced && arrival.displaced.is_marked);

  shaper_Step step = shaper_Shaper_next(&shaper, 0);
  EXPECT(step.kind == shaper_Step_send && step.send.is_marked);
  for (int i = 0; i < 2; i++) {
    shaper_PacketOrNone left = shaper_Shaper_discard(&shaper);
    EXPECT(left.is_some && left.value.is_marked == (i == 0));
  }
  shaper_drop_Shaper(&shaper);
}

static void test_clearing_hands_back_just_one_stations_packets(void) {
  shaper_Shaper shaper = make(shaper_default_settings(2, RATE, RATE));
  shaper_Packet other = {.size = FULL}, game = {.id = 7, .size = 100, .station = 1, .is_marked = true};
  EXPECT(shaper_Shaper_enqueue(&shaper, &other, 0).kind == shaper_Arrival_queued);
  EXPECT(shaper_Shaper_enqueue(&shaper, &game, 0).kind == shaper_Arrival_queued);

  shaper_PacketOrNone left = shaper_Shaper_clear(&shaper, 1);
  EXPECT(left.is_some && left.value.id == 7 && left.value.is_marked);
  EXPECT(!shaper_Shaper_clear(&shaper, 1).is_some && !shaper_Shaper_clear(&shaper, UINT16_MAX).is_some);

  shaper_Step step = shaper_Shaper_next(&shaper, 0);
  EXPECT(step.kind == shaper_Step_send && step.send.station == 0);
  EXPECT(shaper_Shaper_next(&shaper, 0).kind == shaper_Step_idle);
  shaper_drop_Shaper(&shaper);
}

int main(void) {
  test_packets_come_back_whole_and_on_time();
  test_bad_input_is_refused_without_stopping_the_program();
  test_the_rate_falls_when_pings_stop();
  test_marked_packets_go_first_and_come_back_marked();
  test_clearing_hands_back_just_one_stations_packets();
  puts("passed");
}
