# Builds the C++ programs, once the library is in dist/ (see README.md).

CFLAGS = -O2
CXXFLAGS = -std=c++20 -O2 -Wall -Wextra -Werror
LIBRARY = dist/sdp_rt.o dist/sdp_try.o dist/libsdp.a

.PHONY: all
all: dist/answer dist/tests dist/growth_tests

dist/answer dist/tests dist/growth_tests: dist/%: cpp/%.cpp cpp/sdp.hpp cpp/demo_server.hpp $(LIBRARY)
	$(CXX) $(CXXFLAGS) -isystem dist $< $(LIBRARY) -pthread -o $@

dist/%.o: dist/%.c dist/sdp.h
	$(CC) $(CFLAGS) -c $< -o $@
