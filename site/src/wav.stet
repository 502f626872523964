// Writes sound as a WAV file, with one channel of 16 bits.
import codec

const header_size = 44
const bytes_per_sample = 2

pub fn encode(samples: [F32], sample_rate: Int) -> List<u8> {
  var file = header(samples.size, sample_rate)
  put_samples(edit file, samples)
  file
}

pub fn header(sample_count: Int, sample_rate: Int) -> List<u8> {
  data_size = sample_count * bytes_per_sample
  var file = List<u8>()
  file.extend("RIFF")
  file.put_le32(u32(header_size - 8 + data_size))
  file.extend("WAVE")
  put_format(edit file, sample_rate)
  file.extend("data")
  file.put_le32(u32(data_size))
  file
}

pub fn put_samples(edit file: List<u8>, samples: [F32]) {
  for sample in samples {
    file.put_le16(u16.wrap((F64(sample) * 32_767.0).round().to_int_clamped(-32_767, 32_767)))
  }
}

fn put_format(edit file: List<u8>, sample_rate: Int) {
  file.extend("fmt ")
  file.put_le32(16)  // This many bytes follow.
  file.put_le16(1)   // The samples are plain integers.
  file.put_le16(1)   // There's one channel.
  file.put_le32(u32(sample_rate))
  file.put_le32(u32(sample_rate * bytes_per_sample))
  file.put_le16(bytes_per_sample)
  file.put_le16(8 * bytes_per_sample)
}

expect encode([0.0, 1.0, -2.0], 8000)[header_size..] == [0, 0, 0xff, 0x7f, 0x01, 0x80]

test "the header is the one that Python's wave module writes" {
  expect codec.hex(encode([0.0, 0.0, 0.0], 32_000)[..header_size])
    == "524946462a00000057415645666d74201000000001000100007d000000fa0000020010006461746106000000"
}
