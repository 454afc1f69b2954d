#!/bin/sh
# Checks that `no_answer_goes_stale` in proved.stet covers all that a computation can do with its
# Reader. The compiler lists that, and a line of its list that isn't known here is a failure.

listing=$(stet doc expiry.Reader) || exit 1
status=0
count=0

while IFS= read -r line; do
  case $line in
    # A file's name, a comment, or the type itself with no public field.
    '' | //* | *.stet | *.stet:*[0-9]) ;;
    'pub type Reader = reader.Reader' | 'pub unique type Reader { … }') ;;
    'fn Reader.'*)
      name=${line#fn }
      name=${name%%[(<]*}
      count=$((count + 1))
      if ! stet doc "reader.$name" -v | grep -q '^  proved\.stet:[0-9:]* in \./proved\.ask$'; then
        echo "Nothing checks that the answer of $name holds. Add it to Question in proved.stet."
        status=1
      fi
      ;;
    *)
      echo "Nothing checks this way to use a Reader. Offer a plain method instead: $line"
      status=1
      ;;
  esac
done <<END
$listing
END

if [ $count -eq 0 ]; then
  echo "The Reader's methods weren't found."
  status=1
fi

exit $status
