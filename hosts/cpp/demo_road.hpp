// The demo's made-up road of four junctions, and the plan that it runs today.
#pragma once

#include "traffic.hpp"

namespace demo {

const traffic::Corridor corridor{
    1900,
    1100,
    {
        {"Market", 0, {{"1st Cross", 450, 45}}},
        {"Temple", 38, {{"4th Cross", 300, 55}, {"Depot Road", 200, 55}}},
        {"School", 55, {{"9th Cross", 350, 50}}},
        {"Lake", 30, {{"Tank Bund Road", 550, 40}}},
    },
};

// Each junction has an offset, and each phase has a green, a minimum green and a clearance.
const greenwave::Plan existing{
    120,
    {
        {0, {{55, 20, 5}, {55, 18, 5}}},
        {0, {{45, 20, 5}, {30, 22, 5}, {30, 14, 5}}},
        {0, {{54, 20, 6}, {54, 25, 6}}},
        {0, {{55, 20, 5}, {55, 18, 5}}},
    },
};

}  // namespace demo
