// Floods a street on cue, and then has a tide raise the water to one meter, hold it and let it fall.
// A tow keeps the car in that shot. Goes back to a mark for a second take, and compares the two.
//
//     demo PICTURE.ppm [CELL_MM]
//
// The picture shows ten moments of the first take from above.
#include <algorithm>
#include <array>
#include <chrono>
#include <cmath>
#include <cstdio>
#include <cstdlib>
#include <fstream>
#include <string_view>

#include "floodwater.hpp"

using namespace floodwater;

namespace {

constexpr int fps = 50, street_length = 40 * meter, street_width = 16 * meter;
constexpr int mark_frame = 3 * fps, last_frame = 60 * fps;
constexpr std::array pictured_seconds = {4, 8, 14, 22, 27, 37, 40, 48, 52, 60};
constexpr int presenter_x = 10 * meter, presenter_y = 8 * meter;
constexpr int car_spot_x = 1650 * cm, car_spot_y = 650 * cm, shot_frame = 40 * fps;

// Positions in the scene's lists.
enum { river, grate, road_tide };
enum { sandbags };
enum { road_bin, pallet, sidewalk_bin, car };

// In meters: a cambered road between curbs, then sidewalks, houses and one sunken yard.
double ground_at(double x, double y) {
  const double from_middle = std::abs(y - 8), slope = -0.004 * x;
  if (std::hypot(x - 13, y - 8) < 0.8) return 3;  // A monument.
  if (from_middle < 3) return slope - 0.02 * from_middle;
  if (from_middle < 5) return slope + 0.08;
  if (y > 8 && x > 20 && x < 28) return -0.3;
  return std::fmod(x, 10) < 1.5 ? slope + 0.12 : 6;  // An alley, or a house.
}

Scene street(int cell_size) {
  const auto cells = [&](int length) { return length / cell_size; };
  Scene scene = {.columns = cells(street_length), .rows = cells(street_width),
                 .cell_size = cell_size, .frame_rate = {.frames = fps, .seconds = 1}};
  const double meters = double(cell_size) / meter;
  for (int row = 0; row < scene.rows; row++) {
    for (int column = 0; column < scene.columns; column++) {
      const double height = ground_at((column + 0.5) * meters, (row + 0.5) * meters);
      scene.ground.push_back(std::lround(height * meter));
    }
  }

  scene.openings = {
      {inlet, 0, cells(5 * meter), cells(meter), cells(6 * meter), 0},
      {drain, cells(38 * meter), cells(5 * meter), cells(meter), cells(6 * meter), 10 * cm},

      // It covers the whole road, and stays off the sunken yard. It starts shut, at about the level
      // that the river will have reached when it opens.
      {tide, 0, cells(5 * meter), scene.columns, cells(6 * meter), 0, 40 * cm},
  };
  const int fence = cells(13 * meter);
  scene.barriers = {{{cells(19 * meter), fence}, {cells(29 * meter), fence}, 80 * cm}};
  scene.props = {
      {.x = 5 * meter, .y = 6 * meter, .size_x = 60 * cm, .size_y = 60 * cm, .draft = 8 * cm},
      {.x = 8 * meter, .y = 9 * meter, .size_x = 120 * cm, .size_y = 80 * cm, .draft = 5 * cm},
      {.x = 17 * meter, .y = 12 * meter, .size_x = 60 * cm, .size_y = 60 * cm, .draft = 10 * cm},
      {.x = 22 * meter, .y = 6500 * mm, .size_x = 420 * cm, .size_y = 180 * cm, .draft = 22 * cm},
  };
  return scene;
}

const std::vector<Cue> sheet = {
    // The car sets off when the water lifts it. The bin is held where it stands, or the river would
    // pin it against the car and block the tow.
    set_tow(0, car, car_spot_x, car_spot_y, 150 * cm),
    set_tow(0, road_bin, 5 * meter, 6 * meter, meter),

    set_rate(1 * fps, river, 25 * cm),  // The river comes over its bank,
    set_rate(6 * fps, river, 80 * cm),  // and then surges.
    set_top(25 * fps, sandbags, -meter),
    set_rate(34 * fps, river, 0),
    set_rate(34 * fps, road_tide, 10 * meter),
    set_level(34 * fps, road_tide, meter, 6 * fps),     // "This is one meter" comes at 40 s.
    set_level(48 * fps, road_tide, -30 * cm, 8 * fps),  // It's held until it falls below the road.
    set_rate(48 * fps, grate, meter),
};

struct Color {
  double red, green, blue;

  Color toward(Color other, double share) const {
    share = std::clamp(share, 0.0, 1.0);
    return {std::lerp(red, other.red, share), std::lerp(green, other.green, share),
            std::lerp(blue, other.blue, share)};
  }
};

Color color_at(const Scene &scene, const Frame &frame, int64_t x, int64_t y) {
  for (size_t i = 0; i < scene.props.size(); i++) {
    const Pose &pose = frame.props()[i];
    if (2 * std::abs(x - pose.x) < scene.props[i].size_x &&
        2 * std::abs(y - pose.y) < scene.props[i].size_y) {
      return pose.is_afloat ? Color{255, 200, 40} : Color{200, 60, 40};
    }
  }

  const int64_t column = std::min(x / scene.cell_size, scene.columns - 1);
  const int64_t cell = std::min(y / scene.cell_size, scene.rows - 1) * scene.columns + column;
  const double ground = double(scene.ground[cell]) / meter;
  if (ground > 1) return {120, 85, 70};
  const Color dry = Color{70, 70, 72}.toward({190, 186, 176}, 0.6 + 2 * ground);
  const double depth = double(frame.depth()[cell]) / meter;
  if (depth < 0.001) return dry;

  // Fast water is paler, and so are the slopes that face the light.
  const double speed = std::hypot(frame.current_x()[cell], frame.current_y()[cell]);
  const int64_t west = column > 0 && frame.depth()[cell - 1] > 0 ? cell - 1 : cell;
  const double slope = double(frame.surface()[west] - frame.surface()[cell]) / scene.cell_size;
  return dry.toward({70, 150, 200}, 0.5 + 10 * depth)
      .toward({10, 50, 120}, 1.5 * depth - 2 * slope)
      .toward({235, 245, 255}, speed * speed / 16);
}

// Panels in two columns, at 5 cm to a pixel.
class Picture {
 public:
  void draw(int panel, const Scene &scene, const Frame &frame) {
    const int left = panel % 2 * (panel_width + gap), top = panel / 2 * (panel_height + gap);
    for (int y = 0; y < panel_height; y++) {
      for (int x = 0; x < panel_width; x++) {
        const Color color = color_at(scene, frame, x * pixel, y * pixel);
        char *rgb = &bytes_[3 * ((top + y) * width + left + x)];
        for (double part : {color.red, color.green, color.blue}) *rgb++ = uint8_t(part);
      }
    }
  }

  bool save(const char *path) const {
    std::ofstream file(path, std::ios::binary);
    file << "P6 " << width << ' ' << height << " 255\n" << bytes_;
    return bool(file.flush());
  }

 private:
  static constexpr int pixel = 5 * cm, gap = 8;
  static constexpr int panel_width = street_length / pixel, panel_height = street_width / pixel;
  static constexpr int width = 2 * panel_width + gap, height = 5 * panel_height + 4 * gap;
  std::string bytes_ = std::string(3 * width * height, '\xff');
};

template <typename T>
size_t hash_of(std::span<const T> items) {
  const auto *bytes = reinterpret_cast<const char *>(items.data());
  return std::hash<std::string_view>()({bytes, items.size_bytes()});
}

// Runs to the last frame, and returns a fingerprint of all that was shown.
size_t run_take(Flood &flood, auto on_frame) {
  std::vector<size_t> hashes;
  std::vector<double> times;
  Frame frame;
  do {
    const auto start = std::chrono::steady_clock::now();
    flood.advance(sheet, frame);
    const std::chrono::duration<double, std::milli> time = std::chrono::steady_clock::now() - start;
    times.push_back(time.count());

    hashes.insert(hashes.end(), {hash_of(frame.surface()), hash_of(frame.current_x()),
                                 hash_of(frame.current_y()), hash_of(frame.levels())});
    for (const Pose &pose : frame.props()) {
      hashes.insert(hashes.end(), {size_t(pose.x), size_t(pose.y), size_t(pose.z)});
    }
    on_frame(frame);
  } while (frame.number() < last_frame);

  std::ranges::sort(times);
  std::printf("A frame took %.2f ms at the median, and %.2f ms at the 99th percentile.\n",
              times[times.size() / 2], times[times.size() * 99 / 100]);
  return hash_of<size_t>(hashes);
}

}  // namespace

int main(int argc, char **argv) {
  const int cell_mm = argc == 3 ? std::atoi(argv[2]) : 100;
  if (argc < 2 || argc > 3 || cell_mm < 10 || cell_mm > 1000) {
    std::fputs("usage: demo PICTURE.ppm [CELL_MM, from 10 to 1000]\n", stderr);
    return 2;
  }

  const Scene scene = street(cell_mm * mm);
  Flood flood(scene);
  for (Frame frame; frame.number() < mark_frame;) flood.advance(sheet, frame);
  const Mark mark = flood.mark();

  const int64_t presenter =
      presenter_y / scene.cell_size * scene.columns + presenter_x / scene.cell_size;
  Picture picture;
  bool is_car_in_shot = true;
  const size_t first = run_take(flood, [&](const Frame &frame) {
    const Pose &pose = frame.props()[car];
    const bool is_on_spot = pose.x == car_spot_x && pose.y == car_spot_y;
    if (frame.number() >= shot_frame && !is_on_spot) is_car_in_shot = false;

    for (size_t panel = 0; panel < pictured_seconds.size(); panel++) {
      if (frame.number() != pictured_seconds[panel] * fps) continue;
      picture.draw(panel, scene, frame);
      std::printf("%2d s: %5.1f cubic meters, %d props afloat, tide at %6.3f m, surface at the "
                  "presenter %6.3f m, car %4.1f m from her\n",
                  pictured_seconds[panel], frame.total() * 1e-12 * cell_mm * cell_mm,
                  int(std::ranges::count(frame.props(), true, &Pose::is_afloat)),
                  double(frame.levels()[road_tide]) / meter,
                  double(frame.surface()[presenter]) / meter,
                  std::hypot(pose.x - presenter_x, pose.y - presenter_y) / meter);
    }
  });
  if (!picture.save(argv[1])) {
    std::perror(argv[1]);
    return 1;
  }

  std::puts(is_car_in_shot ? "The car was on its spot for the shot." : "The car MISSED its spot.");

  flood.restore(mark);
  const bool is_same = run_take(flood, [](const Frame &) {}) == first;
  std::puts(is_same ? "The second take was identical." : "The second take DIFFERED.");
  return is_same && is_car_in_shot ? 0 : 1;
}
