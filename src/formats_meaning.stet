// What the claims about a section's formats mean. Only claims use this.

part of formats

pub spec fn are_safe_to_copy(local_formats: [LocalFormat]) -> Bool {
  every local in local_formats {
    sdp.is_one_line(local.codec.parameters.text)
      and every kind in local.feedback { sdp.is_one_line(kind) }
  }
}

pub spec fn AgreedFormat.is_safe_to_copy(self) -> Bool {
  opaque

  sdp.is_word(@encoding.name)
    and sdp.is_one_line(@parameters)
    and every kind in @feedback { sdp.is_one_line(kind) }
}

// Whether all that a format repairs is among these, and isn't itself a retransmission. A
// retransmission format has to repair something.
pub spec fn has_originals_in(format: AgreedFormat, agreed: [AgreedFormat]) -> Bool {
  (if format.encoding.is_named("rtx") { format.originals.size == 1 })
    and every number in format.originals {
      any original in agreed {
        original.payload_type == number
          and not original.encoding.is_named("rtx")
          and original.encoding.clock_rate == format.encoding.clock_rate
      }
    }
}

// Whether a format is the one that the offer gave its number to, and both sides' parameters name
// the originals that it's reported to have.
pub spec fn is_offered(format: AgreedFormat, section: sdp.Section) -> Bool {
  offers(section, format.payload_type, format.encoding, format.remote_parameters)
    and format.originals == fmtp.originals_in(format.remote_parameters, format.encoding.name)
    and fmtp.spells_originals(format.parameters, format.encoding.name, format.originals)
}

// Whether the server listed a format under the number that's reported for it, with parameters that
// fit the offer's, and for each of its originals.
pub spec fn is_listed(format: AgreedFormat, agreed: [AgreedFormat], listed: [Format]) -> Bool {
  any own in listed {
    own.payload_type == format.local_payload_type
      and codec.spells(own.encoding, format.encoding)
      and suits(format, agreed, own.parameters)
  }
}

spec fn suits(format: AgreedFormat, agreed: [AgreedFormat], own_parameters: Str) -> Bool {
  name = format.encoding.name
  fmtp.fit(name, format.remote_parameters, own_parameters)
    and (if fmtp.is_copied(name) { format.parameters == own_parameters })
    and suits_unnamed(format, agreed, own_parameters)
    and every number in format.originals {
      any original in agreed {
        original.payload_type == number
          and fmtp.originals_in(own_parameters, name).has(original.local_payload_type)
      }
    }
}

// Whether a redundancy format that names no originals has something to repeat, and the server
// listed it for all that it could. A server's format that names none is for any.
spec fn suits_unnamed(format: AgreedFormat, agreed: [AgreedFormat], own_parameters: Str) -> Bool {
  if format.encoding.is_named("red") and format.originals.size == 0 {
    listed = fmtp.originals_in(own_parameters, format.encoding.name)
    (any other in agreed { could_wrap(format, other) }) and every other in agreed {
      if could_wrap(format, other) { listed.size == 0 or listed.has(other.local_payload_type) }
    }
  }
}

pub spec fn could_wrap(format: AgreedFormat, other: AgreedFormat) -> Bool {
  other.encoding.carries_media() and other.encoding.clock_rate == format.encoding.clock_rate
}

// The same, of the server's formats once they've been read.
pub spec fn is_local(
  format: AgreedFormat,
  agreed: [AgreedFormat],
  local_formats: [LocalFormat],
) -> Bool {
  any local in local_formats {
    local.codec.payload_type == format.local_payload_type
      and format.encoding.is_same_as(local.codec.encoding)
      and suits(format, agreed, local.codec.parameters.text)
  }
}

pub spec fn are_read_from(local_formats: [LocalFormat], listed: [Format]) -> Bool {
  every local in local_formats {
    any own in listed {
      own.payload_type == local.codec.payload_type
        and codec.spells(own.encoding, local.codec.encoding)
        and own.parameters == local.codec.parameters.text
    }
  }
}

// Whether any of these formats that has this number has this encoding.
spec fn only_use_for(agreed: [AgreedFormat], number: PayloadType, encoding: Encoding) -> Bool {
  every format in agreed {
    if format.payload_type == number {
      format.encoding.name.equals_no_case_ascii(encoding.name)
        and format.encoding.clock_rate == encoding.clock_rate
        and format.encoding.channels == encoding.channels
    }
  }
}

// Whether a number isn't agreed for another encoding, and is remembered whether it's agreed or not.
pub spec fn keep_number(
  agreed: [AgreedFormat],
  retired: [UsedNumber],
  number: PayloadType,
  encoding: Encoding,
) -> Bool {
  only_use_for(agreed, number, encoding)
    and ((any format in agreed { format.payload_type == number })
      or any used in retired { used.payload_type == number and used.encoding == encoding })
}

// Whether a word of the offer's m= line was either agreed or given a reason.
pub spec fn is_accounted_for(word: Str, agreed: [AgreedFormat], dropped: [DroppedFormat]) -> Bool {
  agreed.any(format => word == "{format.payload_type}") or dropped.any(each => each.format == word)
}
