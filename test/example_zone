# A helper for the scripts, which read it with `.`.

# Prints examples/blade.json with just the zone that's named, and with any more fields that follow.
example_zone() {
  blade=$(dirname "$0")/../examples/blade.json
  sed '/"zones"/q' "$blade"
  echo '{'
  sed -n "/\"name\": \"$1\"/,/\"top_loss_w_per_m2_k\"/p" "$blade"
  echo "}]${2:+, $2}}"
}
