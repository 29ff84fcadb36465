// Writes samples as a WAV file, with one channel of 16 bits.

pub fn encode(samples: [F32], sample_rate: u32) -> List<u8> {
  claim result.size == 44 + 2 * samples.size

  data_size = u32(2 * samples.size)
  var file = List<u8>()
  file.extend("RIFF")
  file.put_le32(36 + data_size)
  file.extend("WAVEfmt ")
  file.put_le32(16)  // The size of the fields from here to "data".
  file.put_le16(1)   // Plain samples, with no compression.
  file.put_le16(1)   // One channel.
  file.put_le32(sample_rate)
  file.put_le32(2 * sample_rate)  // Bytes a second.
  file.put_le16(2)                // Bytes a sample.
  file.put_le16(16)               // Bits a sample.
  file.extend("data")
  file.put_le32(data_size)
  for sample in samples {
    file.put_le16(u16.wrap((F64(sample) * 32767.0).round().to_int_clamped(-32767, 32767)))
  }

  file
}

test "a file has the usual header, and then its samples" {
  file = encode([0.0, 1.0, -1.0], 8000)
  expect file[..4] == "RIFF".bytes and file.le32(4) == 42 and file[8..16] == "WAVEfmt ".bytes
  expect file.le32(16) == 16
    and [20, 22, 32, 34].map(at => file.le16(at)) == [some(u16(1)), 1, 2, 16]
  expect file[36..40] == "data".bytes
  expect file.le32(24) == 8000 and file.le32(28) == 16_000 and file.le32(40) == 6
  expect file[44..] == [0, 0, 0xff, 0x7f, 0x01, 0x80]
}
