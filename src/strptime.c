// The C side of strptime.stet. Nothing calls setlocale, so names and AM/PM are always English.
// cc: -D_GNU_SOURCE
#include <time.h>
#include "stet.h"

// strptime leaves alone the fields that a pattern doesn't name, and never gives one this value.
enum { UNSET = -9999 };

static IntOrNone field(int value, int offset) {
  return (IntOrNone){.is_some = value != UNSET, .value = value + offset};
}

// strptime stops at a zero byte in the text, and bytes_read then shows that the rest is unread.
static ParsedOrNone strptime_parse(Text text, Text pattern) {
  struct tm tm = {
    .tm_year = UNSET, .tm_mon = UNSET, .tm_mday = UNSET,
    .tm_wday = UNSET, .tm_hour = UNSET, .tm_min = UNSET,
  };
  const char *end = strptime(text.data, pattern.data, &tm);
  if (!end) return (ParsedOrNone){.is_some = false};

  // Given a date, glibc works out a weekday of its own, even when there's no year to go by.
  if (tm.tm_mday != UNSET) tm.tm_wday = UNSET;

  return (ParsedOrNone){.is_some = true, .value = {
    .bytes_read = end - text.data,
    .year = field(tm.tm_year, 1900),
    .month = field(tm.tm_mon, 1),
    .day = field(tm.tm_mday, 0),
    .weekday = field(tm.tm_wday == 0 ? 7 : tm.tm_wday, 0),
    .hour = field(tm.tm_hour, 0),
    .minute = field(tm.tm_min, 0),
  }};
}
