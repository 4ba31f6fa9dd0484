test "any batch reads back as it was" (written: Batch<Text, List<u8>>) {
  var log = List<u8>(), at = 0
  written.encode_to(edit log, 512)
  expect decode_at<Text, List<u8>>(log, edit at, 512, has_versions: true) == written
    and at == log.size
}
