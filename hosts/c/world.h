// A simulated cafe for router.h: its customers, a modem with a large buffer, and a line whose speed
// changes. Nothing here uses the library. Times are in microseconds.
#include <stdbool.h>
#include <stdint.h>
#include <stdio.h>
#include <stdlib.h>
#include <string.h>

enum { MS = 1000, SECOND = 1000 * MS, TICK = 100, PHASE_LENGTH = 30 * SECOND };
enum { FULL_SIZE = 1500, GAME_SIZE = 100, PING_SIZE = 64, MODEM_BYTES = 400000 };

enum { UPLOAD_PORT = 443, GAME_PORT = 27015 };

// Station 0 uploads over one connection and station 1 over eight. Each flow after those is a game.
enum { STATIONS = 12, UPLOADS = 9, PING = UPLOADS + STATIONS };

typedef struct {
  int players;  // This many of the last stations each play a game.
  int game_port;
  int servers;  // How many there are to ping.
  uint32_t jitter_seed;
} Cafe;

// Every station but the first plays, so station 1 both plays and uploads.
static const Cafe usual_cafe = {.players = STATIONS - 1, .game_port = GAME_PORT, .servers = 2};

// `distance` is the round trip with no queue. In the last phase the route gets longer.
static const struct { int64_t speed, distance; } phases[] = {
  {10000000, 30 * MS}, {3000000, 30 * MS}, {16000000, 30 * MS}, {8000000, 30 * MS}, {8000000, 70 * MS},
};
enum { PHASES = sizeof phases / sizeof *phases };

// What the customers got in one phase. Speeds are in Mbit/s, and a game's lag is the milliseconds
// that its packets spent in queues.
typedef struct {
  double line_speed, percent_used, one_flow_speed, eight_flows_speed;
  double median_lag, nine_in_ten_lag, uploaders_lag;
  int games_lost;
} Outcome;

typedef struct { Outcome of_phase[PHASES]; } Outcomes;

typedef struct Frame {
  int flow, station, size, port, server;  // Only a ping has a server.
  int64_t made_at, due_at;
  bool is_lost;
  struct Frame *next;
} Frame;

typedef struct { Frame *first, *last; } Queue;

typedef struct { int64_t lags[20000]; int count; } Lags;

// An upload grows its window until it loses a packet, and then halves it, as TCP does.
typedef struct { double window; int in_flight; int64_t halved_at; } Upload;

static struct {
  Cafe cafe;
  Outcomes outcomes;
  int64_t now, modem_bytes;
  double line_credit;
  uint32_t seed;
  Queue modem, replies;
  Upload uploads[UPLOADS];
  // What happened in this phase.
  int64_t bytes[STATIONS];
  Lags games, uploaders_games;
  int games_lost;
} world;

// The router, in router.h, provides these.
static void frame_arrived(Frame *frame, int64_t now);
static void ping_returned(int server, int64_t round_trip, int64_t now);

static void push(Queue *queue, Frame *frame) {
  if (queue->first) queue->last->next = frame;
  else queue->first = frame;
  queue->last = frame;
  frame->next = NULL;
}

static Frame *pop(Queue *queue) {
  Frame *frame = queue->first;
  if (frame) queue->first = frame->next;
  return frame;
}

static Frame *new_frame(int flow, int station, int size, int port) {
  Frame *frame = malloc(sizeof *frame);
  if (!frame) abort();
  *frame = (Frame){.flow = flow, .station = station, .size = size, .port = port, .made_at = world.now};
  return frame;
}

static Frame *new_ping(int server) {
  Frame *frame = new_frame(PING, 0, PING_SIZE, 0);
  frame->server = server;
  return frame;
}

// The sender learns a frame's fate a round trip later, with up to 4 ms of jitter.
static void reply(Frame *frame) {
  world.seed = world.seed * 1664525 + 1013904223;
  frame->due_at = world.now + phases[world.now / PHASE_LENGTH].distance + (world.seed >> 8) % (4 * MS);
  push(&world.replies, frame);
}

static void drop_frame(Frame *frame) {
  frame->is_lost = true;
  if (frame->size == GAME_SIZE) world.games_lost++;
  reply(frame);
}

static void send_frame(Frame *frame) {
  if (world.modem_bytes + frame->size > MODEM_BYTES) {
    drop_frame(frame);
  } else {
    world.modem_bytes += frame->size;
    push(&world.modem, frame);
  }
}

static void run_line(void) {
  world.line_credit += phases[world.now / PHASE_LENGTH].speed / 8.0 * TICK / SECOND;
  while (world.modem.first && world.modem.first->size <= world.line_credit) {
    Frame *frame = pop(&world.modem);
    world.line_credit -= frame->size;
    world.modem_bytes -= frame->size;
    if (frame->flow != PING) world.bytes[frame->station] += frame->size;
    Lags *lags = frame->station == 1 ? &world.uploaders_games : &world.games;
    if (frame->size == GAME_SIZE) lags->lags[lags->count++] = world.now - frame->made_at;
    reply(frame);
  }
  if (!world.modem.first) world.line_credit = 0;
}

static void acknowledge(Upload *upload, const Frame *frame) {
  upload->in_flight--;
  if (!frame->is_lost) {
    upload->window += 1 / (upload->window + 1);
  } else if (frame->made_at > upload->halved_at) {
    upload->window /= 2;
    upload->halved_at = world.now;
  }
}

static void run_customers(void) {
  while (world.replies.first && world.replies.first->due_at <= world.now) {
    Frame *frame = pop(&world.replies);
    if (frame->flow < UPLOADS) acknowledge(&world.uploads[frame->flow], frame);
    if (frame->flow == PING && !frame->is_lost) ping_returned(frame->server, world.now - frame->made_at, world.now);
    free(frame);
  }

  for (int flow = 0; flow < UPLOADS; flow++) {
    for (Upload *upload = &world.uploads[flow]; upload->in_flight <= upload->window; upload->in_flight++) {
      frame_arrived(new_frame(flow, flow == 0 ? 0 : 1, FULL_SIZE, UPLOAD_PORT), world.now);
    }
  }

  for (int player = 0; player < world.cafe.players; player++) {
    int flow = UPLOADS + player, station = STATIONS - world.cafe.players + player;
    bool is_due = (world.now + flow * 1700) % (20 * MS) == 0;
    if (is_due) frame_arrived(new_frame(flow, station, GAME_SIZE, world.cafe.game_port), world.now);
  }
}

static int compare_lags(const void *a, const void *b) {
  return (*(const int64_t *)a > *(const int64_t *)b) - (*(const int64_t *)a < *(const int64_t *)b);
}

// Returns the lag, in milliseconds, that this many tenths of the packets were under.
static double lag_at(Lags *lags, int tenths) {
  qsort(lags->lags, lags->count, sizeof *lags->lags, compare_lags);
  return lags->lags[lags->count * tenths / 10] / 1e3;
}

static void end_phase(int phase) {
  double line_speed = phases[phase].speed / 1e6, to_megabits = 8.0 / PHASE_LENGTH;
  int64_t total = 0;
  for (int station = 0; station < STATIONS; station++) total += world.bytes[station];

  world.outcomes.of_phase[phase] = (Outcome){
    .line_speed = line_speed,
    .percent_used = 100 * total * to_megabits / line_speed,
    .one_flow_speed = world.bytes[0] * to_megabits,
    .eight_flows_speed = world.bytes[1] * to_megabits,
    .median_lag = lag_at(&world.games, 5),
    .nine_in_ten_lag = lag_at(&world.games, 9),
    .uploaders_lag = lag_at(&world.uploaders_games, 5),
    .games_lost = world.games_lost,
  };
  memset(world.bytes, 0, sizeof world.bytes);
  world.games.count = world.uploaders_games.count = world.games_lost = 0;
}

static void start_world(Cafe cafe) {
  memset(&world, 0, sizeof world);
  world.cafe = cafe;
  world.seed = cafe.jitter_seed;
}

static void tick_world(void) {
  run_customers();
  run_line();
  world.now += TICK;
  if (world.now % PHASE_LENGTH == 0) end_phase(world.now / PHASE_LENGTH - 1);
}

static Outcomes end_world(void) {
  for (Frame *frame; (frame = pop(&world.modem)) || (frame = pop(&world.replies));) free(frame);
  return world.outcomes;
}
