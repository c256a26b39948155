// A simulated cafe for cafe.c: its customers, a modem with a large buffer, and a line whose speed
// changes. Nothing here uses the library. Times are in microseconds.
#include <stdbool.h>
#include <stdint.h>
#include <stdio.h>
#include <stdlib.h>
#include <string.h>

enum { MS = 1000, SECOND = 1000 * MS, TICK = 100, PHASE_LENGTH = 30 * SECOND };
enum { FULL_SIZE = 1500, GAME_SIZE = 100, PING_SIZE = 64, MODEM_BYTES = 400000 };

enum { UPLOAD_PORT = 443, GAME_PORT = 27015 };

// Station 0 uploads over one connection and station 1 over eight. All but station 0 play a game.
// The tests also build an UNMARKED cafe, whose router doesn't know the game's port. It has one
// server, and station 1 doesn't play.
#ifdef UNMARKED
enum { PLAYERS = 10, PLAYERS_PORT = 9, SERVERS = 1 };
#else
enum { PLAYERS = 11, PLAYERS_PORT = GAME_PORT, SERVERS = 2 };
#endif
enum { STATIONS = 12, UPLOADS = 9, FLOWS = UPLOADS + PLAYERS, PING = FLOWS };

// The tests also give the shaped cafe other runs of jitter.
#ifndef JITTER_SEED
#define JITTER_SEED 0
#endif

// `distance` is the round trip with no queue. In the last phase the route gets longer.
static const struct { int64_t speed, distance; } phases[] = {
  {10000000, 30 * MS}, {3000000, 30 * MS}, {16000000, 30 * MS}, {8000000, 30 * MS}, {8000000, 70 * MS},
};
enum { PHASES = sizeof phases / sizeof *phases };

typedef struct Frame {
  int flow, station, size, port, server;  // Only a ping has a server.
  int64_t made_at, due_at;
  bool is_lost;
  struct Frame *next;
} Frame;

typedef struct { Frame *first, *last; } Queue;

typedef struct { int64_t lags[20000]; int count; } Lags;

// An upload grows its window until it loses a packet, and then halves it, as TCP does.
typedef struct { double window; int in_flight; int64_t halved_at; } Upload;

static struct {
  int64_t now, modem_bytes;
  double line_credit;
  uint32_t seed;
  Queue modem, replies;
  Upload uploads[UPLOADS];
  // What happened in this phase.
  int64_t bytes[STATIONS];
  Lags games, uploaders_games;
  int games_lost;
} world;

// The router, in cafe.c, provides these.
static void frame_arrived(Frame *frame, int64_t now);
static void ping_returned(int server, int64_t round_trip, int64_t now);

static void push(Queue *queue, Frame *frame) {
  if (queue->first) queue->last->next = frame;
  else queue->first = frame;
  queue->last = frame;
  frame->next = NULL;
}

static Frame *pop(Queue *queue) {
  Frame *frame = queue->first;
  if (frame) queue->first = frame->next;
  return frame;
}

static Frame *new_frame(int flow, int station, int size, int port) {
  Frame *frame = malloc(sizeof *frame);
  if (!frame) abort();
  *frame = (Frame){.flow = flow, .station = station, .size = size, .port = port, .made_at = world.now};
  return frame;
}

static Frame *new_ping(int server) {
  Frame *frame = new_frame(PING, 0, PING_SIZE, 0);
  frame->server = server;
  return frame;
}

// The sender learns a frame's fate a round trip later, with up to 4 ms of jitter.
static void reply(Frame *frame) {
  world.seed = world.seed * 1664525 + 1013904223;
  frame->due_at = world.now + phases[world.now / PHASE_LENGTH].distance + (world.seed >> 8) % (4 * MS);
  push(&world.replies, frame);
}

static void drop_frame(Frame *frame) {
  frame->is_lost = true;
  if (frame->size == GAME_SIZE) world.games_lost++;
  reply(frame);
}

static void send_frame(Frame *frame) {
  if (world.modem_bytes + frame->size > MODEM_BYTES) {
    drop_frame(frame);
  } else {
    world.modem_bytes += frame->size;
    push(&world.modem, frame);
  }
}

static void run_line(void) {
  world.line_credit += phases[world.now / PHASE_LENGTH].speed / 8.0 * TICK / SECOND;
  while (world.modem.first && world.modem.first->size <= world.line_credit) {
    Frame *frame = pop(&world.modem);
    world.line_credit -= frame->size;
    world.modem_bytes -= frame->size;
    if (frame->flow != PING) world.bytes[frame->station] += frame->size;
    Lags *lags = frame->station == 1 ? &world.uploaders_games : &world.games;
    if (frame->size == GAME_SIZE) lags->lags[lags->count++] = world.now - frame->made_at;
    reply(frame);
  }
  if (!world.modem.first) world.line_credit = 0;
}

static void acknowledge(Upload *upload, const Frame *frame) {
  upload->in_flight--;
  if (!frame->is_lost) {
    upload->window += 1 / (upload->window + 1);
  } else if (frame->made_at > upload->halved_at) {
    upload->window /= 2;
    upload->halved_at = world.now;
  }
}

static void run_customers(void) {
  while (world.replies.first && world.replies.first->due_at <= world.now) {
    Frame *frame = pop(&world.replies);
    if (frame->flow < UPLOADS) acknowledge(&world.uploads[frame->flow], frame);
    if (frame->flow == PING && !frame->is_lost) ping_returned(frame->server, world.now - frame->made_at, world.now);
    free(frame);
  }

  for (int flow = 0; flow < UPLOADS; flow++) {
    for (Upload *upload = &world.uploads[flow]; upload->in_flight <= upload->window; upload->in_flight++) {
      frame_arrived(new_frame(flow, flow == 0 ? 0 : 1, FULL_SIZE, UPLOAD_PORT), world.now);
    }
  }

  for (int flow = UPLOADS; flow < FLOWS; flow++) {
    int station = STATIONS - FLOWS + flow;
    bool is_due = (world.now + flow * 1700) % (20 * MS) == 0;
    if (is_due) frame_arrived(new_frame(flow, station, GAME_SIZE, PLAYERS_PORT), world.now);
  }
}

static int compare_lags(const void *a, const void *b) {
  return (*(const int64_t *)a > *(const int64_t *)b) - (*(const int64_t *)a < *(const int64_t *)b);
}

// Returns the lag, in milliseconds, that this many tenths of the packets were under.
static double lag_at(Lags *lags, int tenths) {
  qsort(lags->lags, lags->count, sizeof *lags->lags, compare_lags);
  return lags->lags[lags->count * tenths / 10] / 1e3;
}

// Prints a row for the phase that has just ended. A game's lag is the time that it spent in queues.
static void report_phase(const char *name) {
  double megabits = phases[world.now / PHASE_LENGTH - 1].speed / 1e6, to_megabits = 8.0 / PHASE_LENGTH;
  int64_t total = 0;
  for (int station = 0; station < STATIONS; station++) total += world.bytes[station];

  printf("%-8s %6.0f %6.0f %8.1f %8.1f %9.1f %8.1f %6d %11.1f\n", name, megabits, 100 * total * to_megabits / megabits,
         world.bytes[0] * to_megabits, world.bytes[1] * to_megabits, lag_at(&world.games, 5),
         lag_at(&world.games, 9), world.games_lost, lag_at(&world.uploaders_games, 5));
  memset(world.bytes, 0, sizeof world.bytes);
  world.games.count = world.uploaders_games.count = world.games_lost = 0;
}

static void print_headings(void) {
  puts("           line   used   1 flow  8 flows  game lag  9 in 10   game  uploader's");
  puts("         Mbit/s      %   Mbit/s   Mbit/s        ms       ms  drops     lag, ms");
}

static void end_world(void) {
  for (Frame *frame; (frame = pop(&world.modem)) || (frame = pop(&world.replies));) free(frame);
  memset(&world, 0, sizeof world);
  world.seed = JITTER_SEED;
}
