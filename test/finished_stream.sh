#!/bin/sh
# A program that uses a stream after finishing it has to be refused, or the end of one message
# would be shown again at the start of the next.
set -e
mkdir -p tmp

# Checks a program that masks two messages, with this line between them.
check() {
  cat > tmp/finished_stream.stet <<END
import wordmask { Filter, Rules, Stream }

fn main() {
  filter = Filter.new(Rules { banned: ["hell"] })
  var stream = Stream.new()
  Console.print(stream.push(filter, "tell her").text)
  Console.print(stream.finish(filter).text)
  $1
  Console.print(stream.push(filter, "good game").text)
}
END
  stet check tmp/finished_stream.stet
}

check "stream = Stream.new()"
if check ""; then
  echo "a finished stream was used again"
  exit 1
fi
