// The library's C interface, with C++ ownership and exceptions. The structs, and what each of their
// fields means, are in the generated sdp.h.
#pragma once

#include <cstddef>
#include <iterator>
#include <memory>
#include <span>
#include <stdexcept>
#include <string>
#include <string_view>
#include <type_traits>

// Without this, GCC warns about any class of yours that holds one of the library's structs.
#ifndef STET_HIDES_NOTHING
#define STET_HIDES_NOTHING
#endif
#include "sdp.h"

namespace sdp {

// `text` and `list` lend your data to the library without copying it, so it has to outlive the call
// of `negotiate`.
inline sdp_Text text(std::string_view value) { return {value.data(), value.size(), 0}; }

template <class Item> struct Lent {
  const Item *data;
  size_t size;
  template <class List> operator List() const { return {const_cast<Item *>(data), size, 0}; }
};

template <class Items> auto list(Items &items) {
  return Lent<std::remove_cvref_t<decltype(*std::data(items))>>{std::data(items), std::size(items)};
}

// `view` and `items` read a part of an Answer, and are valid for as long as that Answer is.
inline std::string_view view(const sdp_Text &value) { return {value.data, value.size}; }

template <class List> auto items(const List &values) {
  return std::span<const std::remove_pointer_t<decltype(values.data)>>(values.data, values.size);
}

// The other side's mistake, for which a SIP server would respond with 400 or 488.
struct BadOffer : std::runtime_error {
  using std::runtime_error::runtime_error;
};

// The server's own mistake.
struct BadCapabilities : std::invalid_argument {
  using std::invalid_argument::invalid_argument;
};

// The call didn't finish. It ran out of memory, or the capabilities held a value that their types
// rule out, such as text that isn't UTF-8.
struct Stopped : std::runtime_error {
  using std::runtime_error::runtime_error;
};

namespace detail {

inline std::string take(sdp_Text owned) {
  std::unique_ptr<sdp_Text, decltype(&sdp_drop_Text)> guard(&owned, sdp_drop_Text);
  return std::string(view(owned));
}

struct FreeHeap {
  void operator()(sdp_Heap *heap) const {
    sdp_free_heap(heap);
    delete heap;
  }
};

}  // namespace detail

// Owns an sdp_Answer, which doesn't refer to the offer, the capabilities or the last answer.
class Answer {
 public:
  const sdp_Answer *operator->() const { return &value_; }

 private:
  Answer() = default;
  friend Answer negotiate(std::string_view, const sdp_Capabilities &, const Answer *);

  // Everything that the call allocates is in this heap, so even a call that stops leaks nothing.
  std::unique_ptr<sdp_Heap, detail::FreeHeap> heap_{new sdp_Heap{}};
  sdp_Answer value_{};
};

// For a later offer in a call, `last` is the last answer that was sent, which is only read. Any
// number of threads may call this at once, with the same capabilities and the same last answer.
inline Answer negotiate(std::string_view offer, const sdp_Capabilities &capabilities,
                        const Answer *last = nullptr) {
  Answer answer;
  sdp_Bytes bytes{reinterpret_cast<const uint8_t *>(offer.data()), offer.size()};
  const sdp_AnswerOrNone before{last != nullptr, last ? last->value_ : sdp_Answer{}};
  sdp_AnswerOrProblem result;
  if (sdp_try_negotiate(answer.heap_.get(), bytes, &capabilities, before, &result) !=
      sdp_RETURNED) {
    throw Stopped(sdp_stopped());
  }

  if (result.kind == sdp_AnswerOrProblem_failed) {
    std::string message = detail::take(sdp_explain_problem(&result.failed));
    if (result.failed.kind == sdp_Problem_bad_offer) throw BadOffer(message);
    throw BadCapabilities(message);
  }

  answer.value_ = result.ok;
  return answer;
}

inline std::string explain_refusal(sdp_Refusal refusal) {
  return detail::take(sdp_explain_refusal(refusal));
}

inline std::string explain_drop(sdp_DropReason reason) {
  return detail::take(sdp_explain_drop(reason));
}

}  // namespace sdp
