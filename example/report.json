{
  "schemaVersion": "1",
  "thresholds": {"high": 80, "low": 60},
  "files": {
    "src/cart.js": {
      "language": "javascript",
      "source": "// Prices are in cents.\nexport function subtotal(items) {\n  let sum = 0;\n  for (let i = 0; i < items.length; i++) {\n    sum += items[i].price * items[i].count;\n  }\n  return sum;\n}\n\nexport function shipping(items) {\n  if (items.length === 0) {\n    return 0;\n  }\n  return subtotal(items) >= 5000 ? 0 : 499;\n}\n\nexport function discounted(price, coupon) {\n  const rest = price - coupon;\n  return rest < 0 ? 0 : rest;\n}\n",
      "mutants": [
        {"id": "1", "mutatorName": "ArithmeticOperator", "replacement": "items[i].price / items[i].count", "status": "Survived", "location": {"start": {"line": 5, "column": 12}, "end": {"line": 5, "column": 43}}},
        {"id": "2", "mutatorName": "EqualityOperator", "replacement": "i <= items.length", "status": "Killed", "location": {"start": {"line": 4, "column": 19}, "end": {"line": 4, "column": 35}}},
        {"id": "3", "mutatorName": "ConditionalExpression", "replacement": "false", "status": "Survived", "location": {"start": {"line": 11, "column": 7}, "end": {"line": 11, "column": 25}}},
        {"id": "4", "mutatorName": "BlockStatement", "replacement": "{}", "status": "Survived", "location": {"start": {"line": 11, "column": 27}, "end": {"line": 13, "column": 4}}},
        {"id": "5", "mutatorName": "EqualityOperator", "replacement": "subtotal(items) > 5000", "status": "Survived", "location": {"start": {"line": 14, "column": 10}, "end": {"line": 14, "column": 33}}},
        {"id": "6", "mutatorName": "EqualityOperator", "replacement": "rest <= 0", "status": "Survived", "location": {"start": {"line": 19, "column": 10}, "end": {"line": 19, "column": 18}}},
        {"id": "7", "mutatorName": "ConditionalExpression", "replacement": "false", "status": "Survived", "location": {"start": {"line": 19, "column": 10}, "end": {"line": 19, "column": 18}}}
      ]
    }
  }
}
