// The capabilities of a made-up media server, for the demo and the tests.
#pragma once

#include "sdp.hpp"

inline sdp_Capabilities demo_server() {
  using sdp::list, sdp::text;

  static const sdp_Text protocols[] = {text("UDP/TLS/RTP/SAVPF"), text("RTP/AVP")};
  static const sdp_Format audio[] = {
      {109, text("opus/48000/2"), text("useinbandfec=1"), {}},
      {0, text("PCMU/8000"), {}, {}},
      {101, text("telephone-event/8000"), text("0-15"), {}},
  };

  static const sdp_Text feedback[] = {text("nack"), text("nack pli")};
  static const sdp_Format video[] = {
      {120, text("VP8/90000"), {}, list(feedback)},
      {121, text("rtx/90000"), text("apt=120"), {}},
      {122, text("H264/90000"), text("packetization-mode=1;profile-level-id=42e01f"),
       list(feedback)},
      {123, text("rtx/90000"), text("apt=122"), {}},
  };

  static const sdp_Text extensions[] = {text("urn:ietf:params:rtp-hdrext:sdes:mid")};

  // A real server makes these for each call.
  static const sdp_Attribute security[] = {
      {text("ice-ufrag"), text("8hhY")},
      {text("ice-pwd"), text("asd88fgpdd777uzjYhagZg")},
      {text("fingerprint"), text("sha-256 6B:8B:F0:65:5F:78:E2:51:3B:AC:6F:F3:3F:46:1B:35:"
                                 "DC:B8:5F:64:1A:24:C2:43:F0:A1:58:D0:A1:2C:19:08")},
  };
  static const sdp_Transport transports[] = {
      {text("198.51.100.1"), 5000, list(security)},
      {text("198.51.100.1"), 5002, list(security)},
  };

  sdp_Capabilities server{};
  server.session_id = 4242;
  server.session_version = 1;
  server.protocols = list(protocols);
  server.audio.direction = sdp_Direction_sendrecv;
  server.audio.formats = list(audio);
  server.audio.extensions = list(extensions);
  server.video.direction = sdp_Direction_sendrecv;
  server.video.formats = list(video);
  server.video.extensions = list(extensions);
  server.multiplexing = sdp_Multiplexing_bundle;
  server.transports = list(transports);
  return server;
}
