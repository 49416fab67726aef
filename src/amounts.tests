import ../share/amounts { in_english }

expect in_english(120_000, :usd) == "$1,200" and in_english(4_050, :gbp) == "£40.50"
