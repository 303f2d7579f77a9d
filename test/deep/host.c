// Calls deep.stet on a thread with 2 MiB of stack. A panic aborts the process.

#include "deep.h"
#include <pthread.h>

static void *check_all(void *unused) {
  deep_check_all();
  return unused;
}

int main(void) {
  pthread_attr_t attributes;
  pthread_t thread;
  return pthread_attr_init(&attributes) || pthread_attr_setstacksize(&attributes, 2 << 20) ||
         pthread_create(&thread, &attributes, check_all, NULL) || pthread_join(thread, NULL);
}
