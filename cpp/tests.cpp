// Tests the built library through floodwater.hpp.
#include <algorithm>
#include <cfenv>
#include <cmath>
#include <cstdio>
#include <cstdlib>
#include <functional>
#include <future>
#include <numeric>
#include <optional>
#include <thread>

#include "floodwater.hpp"

using namespace floodwater;

#define EXPECT(condition) expect(condition, #condition, __LINE__)

namespace {

void expect(bool holds, const char *condition, int line) {
  if (holds) return;
  std::fprintf(stderr, "tests.cpp:%d: failed: %s\n", line, condition);
  std::exit(1);
}

Scene flat_street(int columns, int rows) {
  return {.columns = columns, .rows = rows, .cell_size = 10 * cm,
          .ground = std::vector<int32_t>(columns * rows)};
}

int64_t sum(std::span<const int32_t> depths) {
  return std::accumulate(depths.begin(), depths.end(), int64_t{0});
}

// Advances until `frame` shows the frame with that number, and calls `on_frame` after each one.
void run_to(int64_t number, Flood &flood, std::span<const Cue> sheet, Frame &frame,
            const std::function<void()> &on_frame = [] {}) {
  while (frame.number() < number) {
    flood.advance(sheet, frame);
    on_frame();
  }
}

// The units of water in the cells that the scene left dry.
int64_t units_spilled(const Scene &scene, const Frame &frame) {
  int64_t units = 0;
  for (size_t cell = 0; cell < frame.depth().size(); cell++) {
    if (scene.water.at(cell) == 0) units += frame.depth()[cell];
  }
  return units;
}

// Returns the reason that `call` was refused.
std::string refusal(auto call) {
  try {
    call();
  } catch (const Refused &refused) {
    return refused.what();
  }
  return "it wasn't refused";
}

void a_heap_of_water_spreads_evenly() {
  Scene scene = flat_street(41, 41);
  const int center = 20 * 41 + 20, east = center + 5, north = center - 5 * 41;
  scene.water.resize(41 * 41);
  scene.water[center] = 5 * meter;

  Flood flood(scene);
  Frame frame;

  // The wave is passing both cells at about 2 m a second. Later, it leaves only a film there.
  run_to(5, flood, {}, frame);
  EXPECT(frame.depth()[east] > mm / 2 && std::abs(frame.depth()[east] - frame.depth()[north]) < 10);
  EXPECT(frame.current_x()[east] > 1 && frame.current_y()[north] < -1);

  run_to(25, flood, {}, frame);
  EXPECT(frame.number() == 25 && frame.columns() == 41 && frame.rows() == 41);
  EXPECT(frame.total() == 5 * meter && sum(frame.depth()) == 5 * meter);
  EXPECT(std::ranges::equal(frame.surface(), frame.depth()));
  EXPECT(frame.depth()[0] == 0 && std::abs(frame.depth()[east] - frame.depth()[north]) < 10);
}

void a_frame_reuses_its_memory() {
  Flood flood(flat_street(30, 20));
  Frame frame;
  flood.read(frame);
  const int32_t *surface = frame.surface().data();
  flood.advance({}, frame);
  EXPECT(frame.surface().data() == surface && frame.surface().size() == 600);
}

void a_bad_scene_is_refused() {
  EXPECT(refusal([] { Flood flood(Scene{}); }).starts_with("the grid needs"));

  Scene scene = flat_street(3, 3);
  scene.ground[4] = INT32_MIN;
  EXPECT(refusal([&] { Flood flood(scene); }) ==
         "the ground in cell 4 is more than 1,000 m from height 0");
}

void the_total_changes_by_what_is_poured_and_drained() {
  Scene scene = flat_street(20, 10);
  scene.frame_rate = {.frames = 60000, .seconds = 1001};
  scene.openings = {
      {.kind = inlet, .column = 0, .row = 0, .columns = 2, .rows = 10, .rate = 0},
      {.kind = drain, .column = 18, .row = 4, .columns = 2, .rows = 2, .rate = meter},
  };
  const std::vector<Cue> sheet = {set_rate(10, 0, 50 * cm), set_rate(70, 0, 0)};

  Flood flood(scene);
  Frame frame;
  int64_t poured = 0, drained = 0;
  run_to(300, flood, sheet, frame, [&] {
    poured += frame.poured();
    drained += frame.drained();
    EXPECT(sum(frame.depth()) == poured - drained && frame.total() == poured - drained);
  });
  EXPECT(poured == 20 * 500'500 && drained > 0);  // 60 frames last 1.001 seconds.
}

void a_tide_starts_at_its_level() {
  Scene scene = flat_street(4, 3);
  scene.openings = {
      {.kind = tide, .column = 0, .row = 0, .columns = 4, .rows = 3, .rate = meter, .level = 3 * cm}};

  Flood flood(scene);
  Frame frame;
  run_to(5, flood, {}, frame);
  EXPECT(std::ranges::count(frame.depth(), 3 * cm) == 12);

  scene.openings[0].level = 1000 * meter + 1;
  EXPECT(refusal([&] { Flood other(scene); }).starts_with("opening 0 "));
}

void the_longest_move_arrives_on_its_frame() {
  Scene scene = flat_street(1, 1);
  scene.openings = {{inlet, 0, 0, 1, 1, 0}, {tide, 0, 0, 1, 1, meter, -1000 * meter}};
  const std::vector<Cue> sheet = {set_level(0, 1, 1000 * meter, 1'000'000)};

  Flood flood(scene);
  Frame frame;
  run_to(1'000'002, flood, sheet, frame, [&] {
    const int64_t level = -1000 * meter + 2 * mm * std::min<int64_t>(frame.number(), 1'000'000);
    EXPECT(frame.levels().size() == 2 && frame.levels()[1] == level);
    EXPECT(frame.depth()[0] == std::max<int64_t>(level, 0));
  });

  const std::vector<Cue> for_the_inlet = {set_level(0, 0, meter, 1)};
  EXPECT(refusal([&] { flood.advance(for_the_inlet, frame); }).starts_with("cue 0 "));
}

void a_tide_tops_sandbags_and_leaves_a_pond_behind_them() {
  Scene scene = flat_street(100, 40);
  scene.barriers = {{.from = {50, 0}, .to = {50, 40}, .top = 80 * cm}};
  scene.openings = {{tide, 0, 0, 50, 40, meter, 0}};
  const std::vector<Cue> sheet = {set_level(0, 0, 75 * cm, 100), set_level(500, 0, meter, 50),
                                  set_level(3000, 0, 0, 100)};

  Flood flood(scene);
  Frame frame;
  const auto half_is_between = [&](int first_column, int least, int most) {
    for (int row = 0; row < 40; row++) {
      const auto [low, high] = std::ranges::minmax(frame.depth().subspan(row * 100 + first_column, 50));
      if (low < least || high > most) return false;
    }
    return true;
  };

  run_to(500, flood, sheet, frame, [&] {
    EXPECT(half_is_between(50, 0, 0));
  });

  // The pond has only just filled, so its mean depth is right but its cells are still sloshing.
  run_to(2000, flood, sheet, frame);
  int64_t units = 0;
  for (int row = 0; row < 40; row++) units += sum(frame.depth().subspan(row * 100 + 50, 50));
  EXPECT(std::abs(units / (50 * 40) - meter) <= cm);

  run_to(3000, flood, sheet, frame);
  EXPECT(half_is_between(50, 99 * cm, 101 * cm));
  run_to(6000, flood, sheet, frame);
  EXPECT(half_is_between(50, 80 * cm, 81 * cm) && half_is_between(0, 0, mm - 1));
}

// Runs a river at sandbags of 80 cm, and then raises a tide to 79 cm. Returns the first frame that
// shows water above them, and the first that shows any beyond them.
std::pair<std::optional<int64_t>, std::optional<int64_t>> sandbags_under_a_tide(
    int inlet_rate, int tide_rate, int rise_frames) {
  Scene scene = flat_street(200, 40);
  scene.barriers = {{{150, 0}, {150, 40}, 80 * cm}};
  scene.openings = {{inlet, 0, 0, 5, 40, inlet_rate}, {tide, 0, 0, 150, 40, 0, 20 * cm}};
  const std::vector<Cue> sheet = {set_rate(300, 0, 0), set_rate(300, 1, tide_rate),
                                  set_level(300, 1, 79 * cm, rise_frames)};

  Flood flood(scene);
  Frame frame;
  std::optional<int64_t> above, wet;
  run_to(1500, flood, sheet, frame, [&] {
    for (int row = 0; row < 40; row++) {
      if (!above && frame.surface()[row * 200 + 149] > 801 * mm) above = frame.number();
      if (!wet && frame.depth()[row * 200 + 150] > 0) wet = frame.number();
    }
  });
  return {above, wet};
}

void a_tide_keeps_a_current_below_the_sandbags() {
  for (int inlet_rate : {50 * cm, meter}) {
    for (int tide_rate : {10 * meter, 1000 * meter}) {
      const auto [above, wet] = sandbags_under_a_tide(inlet_rate, tide_rate, 250);
      EXPECT(!above && !wet);
    }
  }
}

void a_wave_that_outruns_a_lower_tide_still_spills() {
  const auto [above, wet] = sandbags_under_a_tide(meter, 10 * meter, 100);
  EXPECT(above && wet && *wet <= *above + 10);
}

void a_tide_over_the_road_holds_a_meter_and_floats_a_car() {
  Scene scene = flat_street(200, 100);
  std::fill_n(scene.ground.begin(), 20 * 200, 8 * cm);
  std::fill_n(scene.ground.begin() + 80 * 200, 20 * 200, 8 * cm);
  scene.props = {{10 * meter, 5 * meter, 420 * cm, 180 * cm, 22 * cm}};
  scene.openings = {{tide, 0, 20, 200, 60, 10 * meter, 0}};
  const std::vector<Cue> sheet = {set_level(0, 0, meter, 250)};

  Flood flood(scene);
  Frame frame;
  run_to(750, flood, sheet, frame, [&] {
    const Pose car = frame.props()[0];
    if (frame.number() == 50) EXPECT(!car.is_afloat);
    if (frame.number() < 250) return;
    EXPECT(std::abs(frame.surface()[50 * 200 + 100] - meter) <= mm);
    EXPECT(car.is_afloat && std::abs(car.z - 78 * cm) <= mm);
  });
}

void a_tide_that_starts_below_a_slope_lifts_a_bin_straight_up() {
  Scene scene = flat_street(200, 60);
  for (int cell = 0; cell < 200 * 60; cell++) scene.ground[cell] = -(cell % 200) * 2 * mm;
  scene.props = {{10 * meter, 3 * meter, 60 * cm, 60 * cm, 8 * cm}};
  scene.openings = {{tide, 0, 0, 200, 60, 10 * meter, -40 * cm}};
  const std::vector<Cue> sheet = {set_level(0, 0, meter, 250)};

  Flood flood(scene);
  Frame frame;
  run_to(3000, flood, sheet, frame);
  const Pose bin = frame.props()[0];
  EXPECT(std::hypot(bin.x - 10 * meter, bin.y - 3 * meter) <= mm && bin.z == 92 * cm);
}

void a_tow_holds_a_bin_in_a_stream_and_leaves_the_water_alone() {
  Scene scene = flat_street(200, 40);
  scene.water.assign(200 * 40, meter);
  scene.openings = {{inlet, 0, 0, 10, 40, 50 * cm}, {drain, 190, 0, 10, 40, 50 * cm}};
  scene.props = {{5 * meter, 2 * meter, 60 * cm, 60 * cm, 8 * cm}};
  const std::vector<Cue> sheet = {set_tow(0, 0, 5 * meter, 2 * meter, meter),
                                  set_tow(500, 0, 0, 0, 0)};

  Flood flood(scene), uncued(scene);
  Frame frame, uncued_frame;
  run_to(1000, flood, sheet, frame, [&] {
    uncued.advance({}, uncued_frame);
    const Pose bin = frame.props()[0];
    if (frame.number() <= 500) EXPECT(bin.x == 5 * meter && bin.y == 2 * meter);
    EXPECT(std::ranges::equal(frame.depth(), uncued_frame.depth()));
    EXPECT(std::ranges::equal(frame.current_x(), uncued_frame.current_x()));
    EXPECT(std::ranges::equal(frame.current_y(), uncued_frame.current_y()));
  });
  EXPECT(frame.props()[0].x > 6 * meter);
}

// Tows a bin past the end of a wall, toward x = 25 m. Returns its pose in each frame.
std::vector<Pose> track_past_a_wall(int spot_y) {
  Scene scene = flat_street(300, 80);
  scene.water.assign(300 * 80, meter);
  scene.barriers = {{{50, 0}, {50, 40}, 2 * meter}};
  scene.props = {{2 * meter, 420 * cm, 60 * cm, 60 * cm, 8 * cm}};
  const std::vector<Cue> sheet = {set_tow(0, 0, 25 * meter, spot_y, meter)};

  Flood flood(scene);
  Frame frame;
  flood.read(frame);
  std::vector<Pose> poses = {frame.props()[0]};
  run_to(1300, flood, sheet, frame, [&] { poses.push_back(frame.props()[0]); });
  return poses;
}

void a_tow_that_clips_a_wall_arrives_on_time() {
  for (int spot_y : {431 * cm, 430 * cm}) {
    const std::vector<Pose> poses = track_past_a_wall(spot_y);
    for (size_t number = 1; number < poses.size(); number++) {
      const Pose was = poses[number - 1], now = poses[number];
      EXPECT(std::hypot(now.x - was.x, now.y - was.y) <= 20'002);
      EXPECT(now.x <= 470 * cm || now.y >= 430 * cm);
      if (number >= 1165) EXPECT(now.x == 25 * meter && now.y == spot_y);
    }
  }
}

void a_tow_stays_against_a_wall_once_it_is_level_with_its_spot() {
  const std::vector<Pose> poses = track_past_a_wall(425 * cm);
  for (const Pose &pose : std::span(poses).subspan(150)) {
    EXPECT(pose.y == 425 * cm && 469 * cm <= pose.x && pose.x <= 470 * cm);
  }
}

void a_bad_cue_is_refused() {
  Flood flood(flat_street(3, 3));
  Frame frame;
  const std::vector<Cue> sheet = {set_rate(100, 0, 1)};
  EXPECT(refusal([&] { flood.advance(sheet, frame); }).starts_with("cue 0 names something"));
  flood.advance({}, frame);
  EXPECT(frame.number() == 1);
}

void an_unknown_kind_is_refused() {
  using Kinds = std::pair<uint8_t, uint8_t>;
  for (const auto &[opening_kind, cue_kind] : {Kinds{3, 4}, Kinds{255, 255}}) {
    Scene scene = flat_street(1, 1);
    scene.openings = {{inlet, 0, 0, 1, 1, 0}, {opening_kind, 0, 0, 1, 1, 0}};
    EXPECT(refusal([&] { Flood flood(scene); }).starts_with("opening 1 "));

    scene.openings.pop_back();
    Flood flood(scene);
    Frame frame;
    std::vector<Cue> sheet = {set_rate(0, 0, meter), set_rate(100, 0, 0)};
    sheet[1].action.kind = cue_kind;
    EXPECT(refusal([&] { flood.advance(sheet, frame); }).starts_with("cue 1 "));
    flood.advance({}, frame);
    EXPECT(frame.number() == 1 && frame.total() == 0);
  }
}

void a_gate_holds_until_its_cue() {
  Scene scene = flat_street(2, 1);
  scene.water = {50 * cm, 0};
  scene.barriers = {{.from = {1, 0}, .to = {1, 1}, .top = 60 * cm}};
  const std::vector<Cue> sheet = {set_top(20, 0, 0)};

  Flood flood(scene);
  Frame frame;
  run_to(22, flood, sheet, frame, [&] {
    EXPECT((frame.depth()[1] > 0) == (frame.number() > 20));
  });
}

// A river with a wall along one side. The middle barrier is a gap of 1 m.
Scene river() {
  Scene scene = flat_street(200, 60);
  scene.water.resize(200 * 60);
  std::fill_n(scene.water.begin(), 200 * 30, meter);
  scene.openings = {{inlet, 0, 0, 10, 30, meter}, {drain, 190, 0, 10, 30, meter}};
  scene.barriers = {{{0, 30}, {100, 30}, 2 * meter},
                    {{100, 30}, {110, 30}, 2 * meter},
                    {{110, 30}, {200, 30}, 2 * meter}};
  return scene;
}

// The same river, with its columns and rows exchanged.
Scene turned_river() {
  Scene scene = river();
  std::swap(scene.columns, scene.rows);
  for (int cell = 0; cell < 60 * 200; cell++) scene.water[cell] = cell % 60 < 30 ? meter : 0;
  scene.openings = {{inlet, 0, 0, 30, 10, meter}, {drain, 0, 190, 30, 10, meter}};
  for (Barrier &barrier : scene.barriers) {
    std::swap(barrier.from.column, barrier.from.row);
    std::swap(barrier.to.column, barrier.to.row);
  }
  return scene;
}

// Lowers a river's gap at 120 s, and gives the liters beyond it at 150 s. Each take has a thread.
std::shared_future<double> liters_spilled(Scene scene, int fps, int top) {
  scene.frame_rate.frames = fps;
  return std::async(std::launch::async, [=] {
    limit_threads(1);
    const std::vector<Cue> sheet = {set_top(120 * fps, 1, top)};
    Flood flood(scene);
    Frame frame;
    run_to(150 * fps, flood, sheet, frame);
    return units_spilled(scene, frame) * 1e-5;
  });
}

void a_river_spills_over_a_low_wall_at_any_frame_rate() {
  Scene still = river();
  still.openings.clear();
  std::fill_n(still.water.begin(), 200 * 30, 994 * mm);
  const auto from_still = liters_spilled(still, 50, 98 * cm);
  const auto takes = {liters_spilled(river(), 50, 98 * cm), liters_spilled(river(), 60, 98 * cm),
                      liters_spilled(river(), 250, 98 * cm),
                      liters_spilled(turned_river(), 50, 98 * cm)};

  EXPECT(85 <= from_still.get() && from_still.get() <= 115);
  for (const auto &take : takes) {
    EXPECT(50 <= take.get() && take.get() <= 120);
    for (const auto &other : takes) EXPECT(take.get() <= 1.05 * other.get());
  }
}

void a_river_spills_over_a_curb_at_any_frame_rate() {
  Scene scene = river();
  std::fill_n(scene.ground.begin() + 200 * 30 + 100, 10, 98 * cm);
  const auto takes = {liters_spilled(scene, 50, 0), liters_spilled(scene, 60, 0),
                      liters_spilled(scene, 250, 0)};

  for (const auto &take : takes) {
    EXPECT(take.get() >= 40);
    for (const auto &other : takes) EXPECT(take.get() <= 1.05 * other.get());
  }
}

void water_spills_over_a_barrier_beside_an_inlet() {
  Scene scene = flat_street(100, 40);
  scene.cell_size = meter;
  for (int cell = 0; cell < 100 * 40; cell++) scene.water.push_back(cell % 100 < 80 ? 30 * cm : 0);
  scene.barriers = {{{80, 0}, {80, 40}, 5 * meter}};
  scene.openings = {{inlet, 79, 18, 1, 1, meter}, {drain, 0, 18, 1, 1, meter}};
  const std::vector<Cue> sheet = {set_top(10'000, 0, 345 * mm)};

  Flood flood(scene);
  Frame frame;
  run_to(10'000, flood, sheet, frame);
  EXPECT(units_spilled(scene, frame) == 0);
  run_to(10'500, flood, sheet, frame);
  EXPECT(units_spilled(scene, frame) >= 1000);  // A liter.
}

void a_wave_lifts_a_bin_and_carries_it() {
  Scene scene = flat_street(80, 5);
  scene.openings = {{.kind = inlet, .column = 0, .row = 0, .columns = 2, .rows = 5, .rate = meter}};
  scene.props = {{.x = meter, .y = 25 * cm, .size_x = 30 * cm, .size_y = 30 * cm, .draft = 5 * cm}};

  Flood flood(scene);
  Frame frame;
  flood.advance({}, frame);
  EXPECT(frame.props().size() == 1 && !frame.props()[0].is_afloat && frame.props()[0].x == meter);
  run_to(150, flood, {}, frame);
  const Pose bin = frame.props()[0];
  EXPECT(bin.is_afloat && bin.z > 0 && bin.x > 2 * meter && bin.y == 25 * cm);
}

// It's large enough for the library to share it between threads.
Scene busy_street() {
  Scene scene = flat_street(200, 150);
  for (int cell = 0; cell < 200 * 150; cell++) scene.ground[cell] = cell * 7919 % 13 * mm;
  scene.water.assign(200 * 150, 2 * cm);
  scene.openings = {{.kind = inlet, .column = 0, .row = 5, .columns = 4, .rows = 30, .rate = meter},
                    {tide, 100, 50, 100, 100, 77'777, 1 * cm}};
  scene.barriers = {{.from = {20, 0}, .to = {30, 40}, .top = 20 * cm}};
  scene.props = {{.x = meter, .y = meter, .size_x = 30 * cm, .size_y = 40 * cm, .draft = 5 * cm},
                 {.x = 5 * meter, .y = 10 * meter, .size_x = 30 * cm, .size_y = 30 * cm, .draft = mm}};
  return scene;
}

template <typename T>
void append_bits(std::string &bytes, std::span<const T> items) {
  bytes.append(reinterpret_cast<const char *>(items.data()), items.size_bytes());
}

// Returns all that the renderer would be given up to frame 90.
std::string take(Flood &flood) {
  const std::vector<Cue> sheet = {set_top(50, 0, 0), set_rate(70, 0, 333'333)};
  std::string bytes;
  Frame frame;
  const auto append_frame = [&] {
    append_bits(bytes, frame.surface());
    append_bits(bytes, frame.current_x());
    append_bits(bytes, frame.current_y());
    append_bits(bytes, frame.levels());
    for (const Pose &pose : frame.props()) {
      append_bits<int64_t>(bytes, std::vector<int64_t>{pose.x, pose.y, pose.z, pose.is_afloat});
    }
  };

  flood.read(frame);
  append_frame();
  run_to(90, flood, sheet, frame, append_frame);
  return bytes;
}

// The mark is in the middle of the tide's move, and of the second prop's tow.
Mark mark_at_frame_30(Flood &flood) {
  const std::vector<Cue> sheet = {set_level(10, 1, 10 * cm, 70),
                                  set_tow(20, 1, 6 * meter, 8 * meter, 777'777)};
  Frame frame;
  run_to(30, flood, sheet, frame);
  return flood.mark();
}

void a_take_repeats_bit_for_bit() {
  Flood flood(busy_street());
  const Mark mark = mark_at_frame_30(flood);
  const std::string first = take(flood);
  flood.restore(mark);
  EXPECT(take(flood) == first);

  limit_threads(1);
  flood.restore(mark);
  EXPECT(take(flood) == first);
  limit_threads(0);

  // A renderer may change how its own floats round.
  std::fesetround(FE_UPWARD);
  flood.restore(mark);
  EXPECT(take(flood) == first);
  EXPECT(std::fegetround() == FE_UPWARD);
  std::fesetround(FE_TONEAREST);
}

void several_threads_replay_one_mark_at_once() {
  Flood flood(busy_street());
  const Mark mark = mark_at_frame_30(flood);
  const std::string expected = take(flood);

  std::vector<std::jthread> threads;
  for (int i = 0; i < 4; i++) {
    threads.emplace_back([&] {
      Flood own(flat_street(1, 1));
      own.restore(mark);
      EXPECT(take(own) == expected);
    });
  }
}

// Runs a grid with every other number at its limit.
void run_at_the_limits(int columns, int rows, int64_t cell_size, bool has_tide) {
  const int most = 1000 * meter;
  Scene scene = flat_street(columns, rows);
  scene.cell_size = cell_size;
  scene.frame_rate = {.frames = 1'000'000, .seconds = 1'000'000};
  for (int cell = 0; cell < columns * rows; cell++) {
    scene.ground[cell] = cell % 3 == 0 ? most : -most;
    scene.water.push_back(cell % 2 == 0 ? most : 0);
  }
  scene.openings = {{inlet, 0, 0, columns, rows, most}, {drain, 0, 0, columns, rows / 2, most}};
  std::vector<Cue> sheet;
  if (has_tide) {
    scene.openings.push_back({tide, 0, 0, columns, rows, most, most});
    sheet = {set_level(1, 2, -most, 1), set_level(2, 2, most, 1'000'000)};
  }
  scene.barriers = {{{0, rows}, {columns, 0}, most}};
  scene.props = {{columns * cell_size - 1, rows * cell_size - 1, 1, 1, 1}};

  Flood flood(scene);
  Frame frame;
  int64_t total = sum(scene.water);
  run_to(3, flood, sheet, frame, [&] {
    total += frame.poured() - frame.drained();
    EXPECT(sum(frame.depth()) == total && std::ranges::min(frame.depth()) >= 0);
    for (float speed : frame.current_x()) EXPECT(std::abs(speed) < 5.001f);
    for (float speed : frame.current_y()) EXPECT(std::abs(speed) < 5.001f);
  });
}

void the_longest_and_fastest_tow_keeps_its_speed() {
  const int64_t length = int64_t{65'535} * 1000 * meter;
  Scene scene = flat_street(65'535, 1);
  scene.cell_size = 1000 * meter;
  scene.frame_rate = {.frames = 1, .seconds = 1};
  scene.water.assign(65'535, meter);
  scene.props = {{length - 1, 0, 1, 1, 1}};
  const std::vector<Cue> sheet = {set_tow(0, 0, 0, 0, 5 * meter)};

  Flood flood(scene);
  Frame frame;
  run_to(100, flood, sheet, frame, [&] {
    EXPECT(frame.props()[0].x == length - 1 - frame.number() * 5 * meter);
  });
}

void the_limits_can_be_reached() {
  for (bool has_tide : {false, true}) {
    run_at_the_limits(65'535, 64, 1000 * meter, has_tide);
    run_at_the_limits(64, 65'535, 1000 * meter, has_tide);
    run_at_the_limits(10, 10, 1 * mm, has_tide);
  }
}

}  // namespace

int main() {
  a_heap_of_water_spreads_evenly();
  a_frame_reuses_its_memory();
  a_bad_scene_is_refused();
  the_total_changes_by_what_is_poured_and_drained();
  a_tide_starts_at_its_level();
  the_longest_move_arrives_on_its_frame();
  a_tide_tops_sandbags_and_leaves_a_pond_behind_them();
  a_tide_keeps_a_current_below_the_sandbags();
  a_wave_that_outruns_a_lower_tide_still_spills();
  a_tide_over_the_road_holds_a_meter_and_floats_a_car();
  a_tide_that_starts_below_a_slope_lifts_a_bin_straight_up();
  a_tow_holds_a_bin_in_a_stream_and_leaves_the_water_alone();
  a_tow_that_clips_a_wall_arrives_on_time();
  a_tow_stays_against_a_wall_once_it_is_level_with_its_spot();
  a_bad_cue_is_refused();
  an_unknown_kind_is_refused();
  a_gate_holds_until_its_cue();
  a_river_spills_over_a_low_wall_at_any_frame_rate();
  a_river_spills_over_a_curb_at_any_frame_rate();
  water_spills_over_a_barrier_beside_an_inlet();
  a_wave_lifts_a_bin_and_carries_it();
  a_take_repeats_bit_for_bit();
  several_threads_replay_one_mark_at_once();
  the_longest_and_fastest_tow_keeps_its_speed();
  the_limits_can_be_reached();
  std::puts("The C++ tests passed.");
}
