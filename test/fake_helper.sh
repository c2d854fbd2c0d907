# sh fake_helper.sh [COMMAND CHORE [SETUP]]
#
# A helper whose every reading is 1, and that adds each line it's sent to the file `commands`.
# CHORE and SETUP are shell code. It runs SETUP when it starts, and CHORE while it holds back each
# answer to COMMAND. That may change $answer, or skip it by `continue`.
eval "${3-}"
while read -r line; do
  echo "$line" >> commands
  case $line in
    SYNC*) answer=$line ;;
    READ) answer="READING 1" ;;
    *) answer=OK ;;
  esac
  if [ "$line" = "${1-}" ]; then eval "$2"; fi
  echo "$answer"
done
