# The draw_speed scripts include this. It isn't a test itself.

# age_within SECONDS CASE OPTION... ages a volume from drawn.mix, and leaves its report in `report`.
age_within() {
  seconds=$1 case=$2
  shift 2
  timeout "$seconds" "$PROGRAM" age --mix drawn.mix --fullness 80% --score 0.85 --out aged "$@" \
    > report || { echo "failed or too slow with $case"; exit 1; }
}
