test "any batch reads back as it was" (written: Batch<Text, List<u8>>) {
  var log = List<u8>(), at = 0
  written.encode_to(edit log, 512)
  format = LogFormat { sector_size: 512, versioning: log_format.current_versioning }
  expect decode_at<Text, List<u8>>(log, edit at, format) == written and at == log.size
}
