// Collects one of logger.stet's heaps a step at a time, and at every pause clears one copy of it
// and writes to another. Prints the name of each call that's measured.
#include "logger.h"
#include <stdio.h>
#include <stdlib.h>

static logger_Logger heap, copy;

__attribute__((noinline)) bool measured(logger_Logger *logger, logger_Call call) {
  return logger_Logger_call(logger, call);
}

static void clear_a_copy(void) {
  logger_Logger_duplicate(&heap, &copy);
  puts("clear");
  measured(&copy, logger_Call_clear);
}

// The steps after a write are measured too.
static void write_to_a_copy(void) {
  logger_Logger_duplicate(&heap, &copy);
  puts("shorten");
  measured(&copy, logger_Call_shorten);
  puts("set_link");
  measured(&copy, logger_Call_set_link);
  puts("add");
  measured(&copy, logger_Call_add);
  puts("set_root");
  measured(&copy, logger_Call_set_root);
  do puts("step");
  while (measured(&copy, logger_Call_step));
}

int main(int count, char **arguments) {
  if (count != 2) return 2;
  logger_Logger_new(atoi(arguments[1]), &heap);

  clear_a_copy();
  do {
    // After the first time, this finds a collection under way.
    puts("start_collection");
    measured(&heap, logger_Call_start_collection);
    clear_a_copy();
    write_to_a_copy();
    puts("step");
  } while (measured(&heap, logger_Call_step));

  clear_a_copy();
  puts("step");
  measured(&heap, logger_Call_step);
  return 0;
}
