// Floodwater for C++20. These classes free what the library makes, and throw what it refuses.
// floodwater.h, which the build writes, describes each struct and field.
#pragma once

#include <cstdint>
#include <memory>
#include <span>
#include <stdexcept>
#include <string>
#include <vector>

// Without this, gcc warns of each class that holds one of the library's structs.
#ifndef STET_HIDES_NOTHING
#define STET_HIDES_NOTHING
#endif
#include "floodwater.h"

namespace floodwater {

// Lengths are whole micrometers.
inline constexpr int meter = floodwater_meter;
inline constexpr int cm = meter / 100;
inline constexpr int mm = meter / 1000;

using FrameRate = floodwater_FrameRate;
using Barrier = floodwater_Barrier;
using Prop = floodwater_Prop;
using Pose = floodwater_Pose;
using Cue = floodwater_Cue;

inline constexpr floodwater_OpeningKind inlet = floodwater_OpeningKind_inlet;
inline constexpr floodwater_OpeningKind drain = floodwater_OpeningKind_drain;
inline constexpr floodwater_OpeningKind tide = floodwater_OpeningKind_tide;

// A floodwater_Opening whose `level` can be left out without a warning, since only a tide has one.
struct Opening {
  floodwater_OpeningKind kind;
  int64_t column, row, columns, rows;
  int64_t rate;
  int64_t level = 0;

  operator floodwater_Opening() const {
    return {.kind = kind, .column = column, .row = row, .columns = columns, .rows = rows,
            .rate = rate, .level = level};
  }
};

// A cue that sets an opening's rate, in units a second for each of its cells.
inline Cue set_rate(int64_t frame, int64_t opening, int64_t rate) {
  return {.frame = frame,
          .action = {.kind = floodwater_Action_set_rate, .set_rate = {opening, rate}}};
}

// A cue that raises or lowers a barrier. A top that's at or below the ground opens it.
inline Cue set_top(int64_t frame, int64_t barrier, int64_t top) {
  return {.frame = frame, .action = {.kind = floodwater_Action_set_top, .set_top = {barrier, top}}};
}

// A cue that moves a tide's level evenly, so that it gets to `level` at `frame + frames`.
inline Cue set_level(int64_t frame, int64_t opening, int64_t level, int64_t frames) {
  return {.frame = frame,
          .action = {.kind = floodwater_Action_set_level, .set_level = {opening, level, frames}}};
}

// A cue that tows a floating prop straight to a spot for its center, and holds it there. `speed` is
// in micrometers a second, up to 5 meters. A speed of 0 lets the prop go, and the spot is ignored.
inline Cue set_tow(int64_t frame, int64_t prop, int64_t x, int64_t y, int64_t speed) {
  return {.frame = frame,
          .action = {.kind = floodwater_Action_set_tow, .set_tow = {prop, x, y, speed}}};
}

// Limits the threads that share the work of this thread's calls. With 1 no thread is started, and 0
// means one for each core, which is the default. The frames are the same for any limit.
inline void limit_threads(int most) { floodwater_limit_threads(most); }

// The street as it is at frame 0. Cells are listed row by row.
struct Scene {
  int64_t columns = 0;
  int64_t rows = 0;
  int64_t cell_size = 0;
  FrameRate frame_rate = {.frames = 50, .seconds = 1};
  std::vector<int32_t> ground = {};
  std::vector<int32_t> water = {};  // Empty for a dry street.
  std::vector<Opening> openings = {};
  std::vector<Barrier> barriers = {};
  std::vector<Prop> props = {};
};

// Thrown for a bad scene or cue. The call that throws it has changed nothing.
class Refused : public std::invalid_argument {
 public:
  explicit Refused(const floodwater_Problem &why) : invalid_argument(message(why)), problem(why) {}

  floodwater_Problem problem;

 private:
  static std::string message(const floodwater_Problem &problem) {
    floodwater_Text text = floodwater_Problem_message(&problem);
    std::string copy(text.data, text.size);
    floodwater_drop_Text(&text);
    return copy;
  }
};

// A `kind` is a byte, which can hold anything. The library aborts on one that it doesn't know, so
// these refuse it first.
namespace detail {

inline void check_kinds(std::span<const Opening> openings) {
  for (int64_t i = 0; i < std::ssize(openings); i++) {
    const auto kind = openings[i].kind;
    if (kind != inlet && kind != drain && kind != tide) {
      throw Refused({.kind = floodwater_Problem_bad_opening, .bad_opening = i});
    }
  }
}

inline void check_kinds(std::span<const Cue> sheet) {
  for (int64_t i = 0; i < std::ssize(sheet); i++) {
    const auto kind = sheet[i].action.kind;
    if (kind != floodwater_Action_set_rate && kind != floodwater_Action_set_top &&
        kind != floodwater_Action_set_level && kind != floodwater_Action_set_tow) {
      throw Refused({.kind = floodwater_Problem_bad_cue, .bad_cue = i});
    }
  }
}

}  // namespace detail

// All that there is to draw at one moment. It owns its memory, so one thread can draw it while
// another advances the flood.
class Frame {
 public:
  Frame() = default;
  Frame(const Frame &) = delete;
  Frame &operator=(const Frame &) = delete;
  ~Frame() { floodwater_drop_Frame(&raw_); }

  int64_t number() const { return raw_.number; }
  int64_t columns() const { return raw_.columns; }
  int64_t rows() const { return raw_.rows; }

  // In units of water.
  int64_t total() const { return raw_.total; }
  int64_t poured() const { return raw_.poured; }
  int64_t drained() const { return raw_.drained; }

  // These are good until the frame is next overwritten.
  std::span<const int32_t> surface() const { return {raw_.surface.data, raw_.surface.size}; }
  std::span<const int32_t> depth() const { return {raw_.depth.data, raw_.depth.size}; }
  std::span<const float> current_x() const { return {raw_.current_x.data, raw_.current_x.size}; }
  std::span<const float> current_y() const { return {raw_.current_y.data, raw_.current_y.size}; }
  std::span<const Pose> props() const { return {raw_.props.data, raw_.props.size}; }

  // Each tide's level, at its position in the scene's openings. An inlet or a drain has 0.
  std::span<const int32_t> levels() const { return {raw_.levels.data, raw_.levels.size}; }

 private:
  friend class Flood;
  floodwater_Frame raw_ = {};
};

// A moment to come back to, from Flood::mark. Its copies share their memory.
class Mark {
  friend class Flood;

  struct Saved {
    explicit Saved(const floodwater_Flood &flood) { floodwater_Flood_mark(&flood, &raw); }
    Saved(const Saved &) = delete;
    ~Saved() { floodwater_drop_Mark(&raw); }

    floodwater_Mark raw;
  };

  explicit Mark(const floodwater_Flood &flood) : saved_(std::make_shared<const Saved>(flood)) {}

  std::shared_ptr<const Saved> saved_;
};

// A street and its water. While a call is changing one, no other thread may use it.
class Flood {
 public:
  explicit Flood(const Scene &scene) {
    detail::check_kinds(scene.openings);
    const std::vector<floodwater_Opening> openings(scene.openings.begin(), scene.openings.end());
    floodwater_Scene raw = {
        .columns = scene.columns,
        .rows = scene.rows,
        .cell_size = scene.cell_size,
        .frame_rate = scene.frame_rate,
        .ground = {scene.ground.data(), scene.ground.size()},
        .water = {scene.water.data(), scene.water.size()},
        .openings = {openings.data(), openings.size()},
        .barriers = {scene.barriers.data(), scene.barriers.size()},
        .props = {scene.props.data(), scene.props.size()},
    };
    floodwater_FloodOrProblem made = floodwater_Flood_new(&raw);
    if (made.kind == floodwater_FloodOrProblem_failed) throw Refused(made.failed);
    raw_ = made.ok;
  }

  Flood(const Flood &) = delete;
  Flood &operator=(const Flood &) = delete;
  ~Flood() { floodwater_drop_Flood(&raw_); }

  // Plays the sheet's cues for the present frame, moves on to the next, and writes that to `frame`.
  void advance(std::span<const Cue> sheet, Frame &frame) {
    detail::check_kinds(sheet);
    auto outcome = floodwater_Flood_advance(&raw_, {sheet.data(), sheet.size()});
    if (outcome.kind == floodwater_NothingOrProblem_failed) throw Refused(outcome.failed);
    read(frame);
  }

  // Writes the present moment to `frame`.
  void read(Frame &frame) const { floodwater_Flood_read_frame(&raw_, &frame.raw_); }

  Mark mark() const { return Mark(raw_); }

  // Puts everything back as it was at the mark, including the frame number.
  void restore(const Mark &mark) { floodwater_Flood_restore(&raw_, &mark.saved_->raw); }

 private:
  floodwater_Flood raw_;
};

}  // namespace floodwater
